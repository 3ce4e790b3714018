import ./samples { day, month }

expect of(day("2027-12-31")) + 1 == of(day("2028-01-01"))
expect name(month("2027-12")) == "December 2027"
expect short_name(month("2028-01")) == "Jan 2028"
expect span_name(month("2027-06"), month("2027-06")) == "June 2027"
expect span_name(month("2027-06"), month("2027-08")) == "June to August 2027"
expect span_name(month("2027-11"), month("2028-02")) == "November 2027 to February 2028"
