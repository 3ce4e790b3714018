// README.md's example, step by step. If this has to change, so does that.
import test_tabs { BrowserTab, css, open_tab }
import server/scenarios { becomes_true }
import ./helpers { join_by_form, sign_in_by_form }
import ./main { play }

fn start_offer(tab: BrowserTab, magazine: Str, fee: Str) {
  tab.click("The Road")
  tab.type("Magazine", magazine)
  tab.type("Fee", fee)
}

test "two offers clash, one is accepted, and the other agrees to a suggested month"
    with scenarios, test_tabs {
  play(() => {
    desk = open_tab("/")
    sign_in_by_form(desk, "admin", "a-password")
    desk.click("Books")
    desk.click("Add a book")
    desk.type("Title", "Azaleas")
    desk.type("Publication date", "2030-03-14")
    desk.click("Add book")
    desk.click("Add a poem to Azaleas")
    desk.type("Title", "The Road")
    desk.type("Poet", "Kim Sowol")
    desk.click("Add poem")

    editor = open_tab("/", browser: "private")
    join_by_form(editor, "ann")
    start_offer(editor, "Granta", "300")
    editor.type("Exclusive months", "3")
    editor.click("We must be the first to print it")
    editor.click("June 2029")
    editor.click("Send offer")
    editor.click("Sign out")

    join_by_form(editor, "bo")
    start_offer(editor, "Brick", "80")
    editor.click("July 2029")
    editor.click("Send offer")

    desk.click("Desk")
    desk.click("Granta wants “The Road”")
    expect desk.texts(css(".verdict, .rivals li")) == [
      "Accepting rules out 1 other offer.",
      "Brick ($80) could move from July 2029 to September 2029.",
    ]
    desk.click("Accept offer")
    desk.click("Accept")
    desk.click("Brick")
    expect desk.texts(css(".advice")) == [
      "Granta has it exclusively for June to August 2029. The nearest month that works is September 2029.",
    ]
    desk.click("Suggest a month")
    expect desk.is_checked("September 2029")
    desk.click("Send suggestion")

    expect becomes_true(15s, () => editor.is_visible("Agree to September 2029"))
    editor.click("Agree to September 2029")
    expect editor.texts(css(".other-track .label")) == ["Another magazine June 2029 · first"]
    expect becomes_true(15s, () => {
      desk.texts(css(".offer-track .label")) == ["Granta $300 · Accepted", "Brick $80 · Accepted"]
    })
  })
}
