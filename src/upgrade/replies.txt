[{"poem":{"id":"0668a13e0cedd065e4c26a065f357b3c","title":"Flower","original_title":"","poet":"Kim Ch’un-su","blurb":"","is_open":true,"book_title":"Spring Snow","book_date":"2027-03-01","schedule":{"this_month":24326,"book":{"month":24326,"exclusive_months":0,"is_first":false},"promised":[]}},"offers":[],"records":[],"has_had_record":false},{"poem":{"id":"0668a13e0cb3382bc392c71a17192871","title":"The Way","original_title":"","poet":"Kim Sowol","blurb":"","is_open":true,"book_title":"Azaleas","book_date":"2028-03-14","schedule":{"this_month":24326,"book":{"month":24338,"exclusive_months":0,"is_first":false},"promised":[{"month":24329,"exclusive_months":3,"is_first":true},{"month":24333,"exclusive_months":2,"is_first":false}]}},"offers":[{"editor_id":"m0668a13e0ac746b147d41ddc214e8e3a","offer":{"magazine":"Granta","fee":{"amount":100.00,"currency":"usd"},"slot":{"month":24329,"exclusive_months":3,"is_first":true},"status":"accepted","last_moved":"2027-03-01T09:00:00.370Z"}},{"editor_id":"m0668a13e0c755aabd6199d74cd017969","offer":{"magazine":"Brick","fee":{"amount":100.00,"currency":"usd"},"slot":{"month":24330,"exclusive_months":0,"is_first":false},"status":"waiting","last_moved":"2027-03-01T09:00:00.356Z"}}],"records":[{"id":"0668a13e0dc890e8ed262eb1463643cd","magazine":"Manoa","slot":{"month":24333,"exclusive_months":2,"is_first":false}}],"has_had_record":true}]
{"poem":{"id":"0668a13e0cb3382bc392c71a17192871","title":"The Way","original_title":"","poet":"Kim Sowol","blurb":"","is_open":true,"book_title":"Azaleas","book_date":"2028-03-14","schedule":{"this_month":24326,"book":{"month":24338,"exclusive_months":0,"is_first":false},"promised":[{"month":24329,"exclusive_months":3,"is_first":true},{"month":24333,"exclusive_months":2,"is_first":false}]}},"former_names":[{"title":"The Road","poet":"Kim Sowol"}],"offers":[{"editor_id":"m0668a13e0ac746b147d41ddc214e8e3a","editor_name":"ann","is_own":false,"offer":{"terms":{"magazine":"Granta","fee":{"amount":100.00,"currency":"usd"},"slot":{"month":24329,"exclusive_months":3,"is_first":true}},"status":"accepted","history":[{"at":"2027-03-01T09:00:00.345Z","move":{"propose":{"magazine":"Granta","fee":{"amount":100.00,"currency":"usd"},"slot":{"month":24329,"exclusive_months":3,"is_first":true}}},"message":""},{"at":"2027-03-01T09:00:00.370Z","move":"accept","message":""}]},"acceptance":{"offer":{"poem_id":"0668a13e0cb3382bc392c71a17192871","editor_id":"m0668a13e0ac746b147d41ddc214e8e3a","revision":2},"rules_out":[]}},{"editor_id":"m0668a13e0c755aabd6199d74cd017969","editor_name":"bo","is_own":false,"offer":{"terms":{"magazine":"Brick","fee":{"amount":100.00,"currency":"usd"},"slot":{"month":24330,"exclusive_months":0,"is_first":false}},"status":"waiting","history":[{"at":"2027-03-01T09:00:00.356Z","move":{"propose":{"magazine":"Brick","fee":{"amount":100.00,"currency":"usd"},"slot":{"month":24330,"exclusive_months":0,"is_first":false}}},"message":""}]},"acceptance":{"offer":{"poem_id":"0668a13e0cb3382bc392c71a17192871","editor_id":"m0668a13e0c755aabd6199d74cd017969","revision":1},"rules_out":[]}}],"ruled_out":{"poem_id":"0668a13e0cb3382bc392c71a17192871","declines":[{"editor_id":"m0668a13e0c755aabd6199d74cd017969","revision":1,"message":"Another magazine has it exclusively for June to August 2027. The nearest month that works is September 2027."}]},"records":[{"id":"0668a13e0dc890e8ed262eb1463643cd","record":{"details":{"magazine":"Manoa","slot":{"month":24333,"exclusive_months":2,"is_first":false},"note":""},"is_removed":false,"history":[{"at":"2027-03-01T09:00:00.378Z","change":{"recorded":{"magazine":"Manoa","slot":{"month":24333,"exclusive_months":2,"is_first":false},"note":""}},"is_mistaken":false}]}}]}
[{"id":"0668a13e0cd278d7ad5ef15fb736b7eb","details":{"title":"Spring Snow","date":"2027-03-01","exclusive_months":0},"stage":"published"},{"id":"0668a13e0c93f85d9eea4f4d70d962f4","details":{"title":"Azaleas","date":"2028-03-14","exclusive_months":0},"stage":"coming"}]
[{"id":"0668a13e0cedd065e4c26a065f357b3c","details":{"title":"Flower","original_title":"","poet":"Kim Ch’un-su","blurb":"","book_id":"0668a13e0cd278d7ad5ef15fb736b7eb","is_open":true}},{"id":"0668a13e0cb3382bc392c71a17192871","details":{"title":"The Way","original_title":"","poet":"Kim Sowol","blurb":"","book_id":"0668a13e0c93f85d9eea4f4d70d962f4","is_open":true}}]
["Granta: “The Way” by Kim Sowol (forthcoming)","Manoa: “The Way” by Kim Sowol (forthcoming)"]
[{"poem":{"id":"0668a13e0cedd065e4c26a065f357b3c","title":"Flower","original_title":"","poet":"Kim Ch’un-su","blurb":"","is_open":true,"book_title":"Spring Snow","book_date":"2027-03-01","schedule":{"this_month":24326,"book":{"month":24326,"exclusive_months":0,"is_first":false},"promised":[]}},"former_names":[]},{"poem":{"id":"0668a13e0cb3382bc392c71a17192871","title":"The Way","original_title":"","poet":"Kim Sowol","blurb":"","is_open":true,"book_title":"Azaleas","book_date":"2028-03-14","schedule":{"this_month":24326,"book":{"month":24338,"exclusive_months":0,"is_first":false},"promised":[{"month":24329,"exclusive_months":3,"is_first":true},{"month":24333,"exclusive_months":2,"is_first":false}]}},"own_offer":{"terms":{"magazine":"Granta","fee":{"amount":100.00,"currency":"usd"},"slot":{"month":24329,"exclusive_months":3,"is_first":true}},"status":"accepted","history":[{"at":"2027-03-01T09:00:00.345Z","move":{"propose":{"magazine":"Granta","fee":{"amount":100.00,"currency":"usd"},"slot":{"month":24329,"exclusive_months":3,"is_first":true}}},"message":""},{"at":"2027-03-01T09:00:00.370Z","move":"accept","message":""}]},"former_names":[{"title":"The Road","poet":"Kim Sowol"}]}]
[{"poem":{"id":"0668a13e0cedd065e4c26a065f357b3c","title":"Flower","original_title":"","poet":"Kim Ch’un-su","blurb":"","is_open":true,"book_title":"Spring Snow","book_date":"2027-03-01","schedule":{"this_month":24326,"book":{"month":24326,"exclusive_months":0,"is_first":false},"promised":[]}},"former_names":[]},{"poem":{"id":"0668a13e0cb3382bc392c71a17192871","title":"The Way","original_title":"","poet":"Kim Sowol","blurb":"","is_open":true,"book_title":"Azaleas","book_date":"2028-03-14","schedule":{"this_month":24326,"book":{"month":24338,"exclusive_months":0,"is_first":false},"promised":[{"month":24329,"exclusive_months":3,"is_first":true},{"month":24333,"exclusive_months":2,"is_first":false}]}},"own_offer":{"terms":{"magazine":"Brick","fee":{"amount":100.00,"currency":"usd"},"slot":{"month":24330,"exclusive_months":0,"is_first":false}},"status":"waiting","history":[{"at":"2027-03-01T09:00:00.356Z","move":{"propose":{"magazine":"Brick","fee":{"amount":100.00,"currency":"usd"},"slot":{"month":24330,"exclusive_months":0,"is_first":false}}},"message":""}]},"former_names":[{"title":"The Road","poet":"Kim Sowol"}]}]
