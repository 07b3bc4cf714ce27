import test_tabs { BrowserTab, css, open_tab, role }
import ./page_helpers { blocks, book, use_springs }

with test_tabs

// The sample trip is in Kyoto on 4–8 April, and in Sendai on 15–18 April. Each stay catches two of
// these springs, but only "Usual" is caught by both.
const three_springs = """
  Spring,Sendai,Nara,Kyoto
  Cold,4/18,4/10,4/9
  Warm,4/10,3/30,3/31
  Usual,4/13,4/5,4/4
  """

test "pasted springs score the stays that are kept, and Undo brings back the rest" {
  tab = open_tab("/")
  tab.click("Paste springs")
  expect tab.is_disabled("Use these springs")
  tab.paste("Table of springs", three_springs)
  expect tab.texts(css(".verdict p")) == [
    "Found 3 springs in 3 cities, in bloom 30 Mar – 22 Apr: Sendai, Nara and Kyoto.",
    "There are no dates for Fukuoka, Hirosaki and Hakodate, so she'll no longer stay there.",
  ]
  tab.click("Use these springs")
  expect tab.texts(css(".cities li")) == ["Sendai 67%", "Nara", "Kyoto 67%"]
  expect tab.texts(css(".headline"))
    == ["33% Full bloom in both cities in 1 of 3 springs. On average she sees 1.3 cities."]
  expect not tab.is_visible("Made-up sample")
  tab.click("Undo")
  expect blocks(tab).size == 9 and tab.is_visible("Made-up sample")
}

test "a bad table is explained and can't be used, and closing the dialog keeps it" {
  tab = open_tab("/")
  tab.click("Paste springs")
  tab.paste("Table of springs", "Spring,Kyoto\nA,\nB,b\nC,c\nD,d\nE,e\nF,f")
  problems = tab.texts(css(".verdict li"))
  expect problems[0] == "A, Kyoto: the date is missing." and problems[4..] == ["And 2 more."]
  expect tab.is_disabled("Use these springs")
  tab.press("escape")
  expect tab.count(role(:dialog)) == 0 and tab.is_disabled("Undo")
  tab.click("Paste springs")
  expect tab.value("Table of springs").starts_with("Spring,Kyoto\nA,")
}

test "a table can be pasted anywhere on the page, or dropped as a file" {
  tab = open_tab("/")
  tab.paste(css("h1"), three_springs)
  expect tab.value("Table of springs") == three_springs
  tab.add_file("old.csv", "text/csv", [0x8b, 0x9e, 0x93, 0x73])
  tab.drop_files(css(".drop-zone"), ["old.csv"])
  expect tab.has_text(css(".verdict"), "That file isn't UTF-8 text.")
  tab.add_file("new.csv", "text/csv", "京都\n4月1日".bytes)
  tab.drop_files(css(".drop-zone"), ["new.csv"])
  tab.click("Replace")
  expect tab.texts(css(".verdict p"))[0] == "Found 1 spring in 1 city, in bloom 1–5 Apr: 京都."
}

test "the current springs can be edited after a reload, and the sample brought back" {
  tab = open_tab("/")
  use_springs(tab, "Spring,Kyoto\nWarm,3/30-4/4")
  tab.reload()
  tab.click("Paste springs")
  tab.click("Edit the current springs")
  expect tab.value("Table of springs") == "Spring,Kyoto\nWarm,30 Mar to 4 Apr\n"
  tab.click("Start over with the sample")
  tab.click("Start over")
  expect tab.texts(css(".odds")) == ["48%"]
}

test "new springs put away the spring that was on show" {
  tab = open_tab("/")
  tab.click("Show Spring 5")
  use_springs(tab, three_springs)
  expect tab.has_text(css(".caption"), "Each blossom is a spring")
}

test "the length of full bloom changes the scores, unless every bloom has its own last day" {
  tab = open_tab("/")
  tab.type("Full bloom lasts", "3")
  expect tab.texts(css(".stay")) == ["17/40", "24/40", "16/40", "15/40", "19/40"]
  expect tab.has_text(css(".headline"), "in 11 of 40 springs")
  use_springs(tab, "Kyoto\n3/28-4/4")
  expect tab.texts(css(".stay")) == ["1/1"] and not tab.is_visible("Full bloom lasts")
  expect tab.count(css(".nothing", text: "She already catches every spring.")) == 2
}

test "the example in the empty box can be used as it is" {
  tab = open_tab("/")
  use_springs(tab, example)
  expect tab.texts(css(".stay")) == ["2/3", "2/3", "2/3"]
}

test "a first city that has no dates yet isn't left out without a word" {
  tab = open_tab("/")
  tab.click("Paste springs")
  tab.paste("Table of springs", "Naha,Kyoto\nTBD,4/1\nTBD,4/4")
  expect tab.has_text(css(".verdict"), "Naha")
}

const first_cells: List<Text> = [
  "3/28", "28/3", "3/28(土)", "March 28th", "未定", "-", "", "Warm", "2012",
]

test "whatever the first column holds, the verdict accounts for it" {
  set_time_limit(2m)
  tab = open_tab("/")
  tab.click("Paste springs")
  for upper in first_cells {
    for lower in first_cells {
      tab.type("Table of springs", "Naha,Kyoto\n{upper},4/1\n{lower},4/4")
      verdict = tab.texts(css(".verdict"))[0]
      is_city = verdict.contains(": Naha and Kyoto.")
      is_refused = tab.is_disabled("Use these springs") and verdict.contains(", Naha: ")
      expect is_city == (upper == "3/28" and lower == "3/28")
      expect is_refused == not is_city and verdict.contains(hint) == is_refused
    }
  }
}

const hint = "Put Spring at the top left if that column holds the springs' names, or City if the cities are in rows."

test "a first city with no dates that can be read is refused, with a hint" {
  (upper, lower) = each(("TBD", "TBD"), ("28th Mar", "30th Mar"))
  tab = open_tab("/")
  tab.click("Paste springs")
  tab.paste("Table of springs", "Kyoto,Sendai\n{upper},4/8\n{lower},4/10")
  expect tab.is_disabled("Use these springs")
  expect tab.texts(css(".verdict li")) == [
    "Spring 1, Kyoto: “{upper}” isn't a date such as 3/28 or 28 Mar.",
    "Spring 2, Kyoto: “{lower}” isn't a date such as 3/28 or 28 Mar.",
  ]
  expect tab.texts(css(".verdict p")) == ["“Kyoto” is read as a city. {hint}"]
  tab.type("Table of springs", "Kyoto,Sendai\n3/28,4/8\n3/30,4/10")
  expect tab.texts(css(".verdict p"))[0]
    == "Found 2 springs in 2 cities, in bloom 28 Mar – 14 Apr: Kyoto and Sendai."
}

test "names under a known heading never become a city, and bring no warning" {
  tab = open_tab("/")
  tab.click("Paste springs")
  tab.type("Table of springs", "member,Kyoto,Sendai\n1.1,3/26,4/8\n1.2,3/30,4/11")
  expect tab.texts(css(".verdict p")) == [
    "Found 2 springs in 2 cities, in bloom 26 Mar – 15 Apr: Kyoto and Sendai.",
    "There are no dates for Fukuoka, Hirosaki and Hakodate, so she'll no longer stay there.",
  ]
  tab.click("Use these springs")
  expect tab.is_visible("Show 1.1") and tab.is_visible("Show 1.2")

  tab.click("Paste springs")
  tab.type("Table of springs", "地点名,2021,2022\n京都,3/26,3/30\n仙台,3/31,4/11")
  expect tab.texts(css(".verdict p")) == [
    "Found 2 springs in 2 cities, in bloom 26 Mar – 15 Apr: 京都 and 仙台.",
    "There are no dates for Kyoto and Sendai, so she'll no longer stay there.",
  ]
  tab.click("Use these springs")
  expect tab.is_visible("Show 2021") and tab.is_visible("Show 2022")
}

test "the hint shows however many problems there are, but only for the first column" {
  rows = "\na,3/26\nb,3/26\nc,3/26\nd,3/26\ne,3/26\nf,3/26"
  tab = open_tab("/")
  tab.click("Paste springs")
  tab.type("Table of springs", "Model,Kyoto{rows}")
  expect tab.is_disabled("Use these springs")
  expect tab.texts(css(".verdict li"))[4..] == ["And 2 more."]
  expect tab.texts(css(".verdict p")) == ["“Model” is read as a city. {hint}"]
  tab.type("Table of springs", "Spring,Kyoto{rows}")
  expect tab.texts(css(".verdict p"))[0] == "Found 6 springs in 1 city, in bloom 26–30 Mar: Kyoto."
  tab.type("Table of springs", "Kyoto,Sendai\n3/28,TBD")
  expect tab.is_disabled("Use these springs")
  expect tab.texts(css(".verdict"))
    == ["Spring 1, Sendai: “TBD” isn't a date such as 3/28 or 28 Mar."]
}

const question = "[role=alertdialog]"

test "starting over asks first, and can be declined or undone" {
  tab = open_tab("/")
  use_springs(tab, "Spring,Kyoto,Sendai\nA,4/4,4/5\nB,3/20,4/1")
  ours = blocks(tab)
  tab.click("Paste springs")
  tab.click("Start over with the sample")
  expect tab.has_text(css(question), "Your springs and your trip will both be replaced.")
  tab.click("Keep mine")
  expect tab.is_visible("Table of springs")
  tab.click("Start over with the sample")
  tab.press("escape")
  expect tab.count(css(question)) == 0 and tab.is_focused("Start over with the sample")
  tab.reload()
  expect blocks(tab) == ours and tab.has_text(css(".headline"), "of 2 springs")

  tab.click("Paste springs")
  tab.click("Start over with the sample")
  tab.click("Start over")
  expect tab.count(css("dialog")) == 0 and tab.has_text(css(".headline"), "in 19 of 40 springs")
  tab.click("Undo")
  expect blocks(tab) == ours and tab.has_text(css(".headline"), "of 2 springs")
}

test "editing the current springs asks before it replaces what's been typed" {
  tab = open_tab("/")
  tab.click("Paste springs")
  tab.type("Table of springs", "Spring,Nara")
  tab.click("Edit the current springs")
  expect tab.value("Table of springs") == "Spring,Nara"
  tab.click("Keep mine")
  expect tab.value("Table of springs") == "Spring,Nara"
  tab.click("Edit the current springs")
  tab.click("Replace")
  expect tab.value("Table of springs") == pasted.write_forecast(sample_plan.forecast)
  tab.click("Edit the current springs")
  expect tab.count(css(question)) == 0
}

type Source = current_springs | opened_file | dropped_file | paste_on_page
type Answer = agree | decline | escape

const offered = "Spring,Kyoto\nWarm,30 Mar\n"

fn offer(tab: BrowserTab, source: Source) {
  match source {
    :current_springs => tab.click("Edit the current springs")
    :opened_file => tab.type(css("input[type=file]"), "offered.csv")
    :dropped_file => tab.drop_files(css(".drop-zone"), ["offered.csv"])
    :paste_on_page => {
      tab.click("Cancel")
      tab.paste(css("h1"), offered)
    }
  }
}

test "whatever fills the box asks just when text would be lost, and does as it's told" {
  set_time_limit(2m)
  source = each(Source.current_springs, :opened_file, :dropped_file, :paste_on_page)
  tab = open_tab("/")
  use_springs(tab, offered)
  tab.add_file("offered.csv", "text/csv", offered.bytes)
  tab.click("Paste springs")
  for typed in ["", " \n\u{3000}", offered] {
    tab.type("Table of springs", typed)
    offer(tab, source)
    expect tab.count(css(question)) == 0 and tab.value("Table of springs") == offered
  }

  for typed in ["x", three_springs, offered + "Cold"] {
    for answer in Answer.all {
      tab.type("Table of springs", typed)
      offer(tab, source)
      expect tab.count(css(question)) == 1
      match answer {
        :agree => tab.click("Replace")
        :decline => tab.click("Keep mine")
        :escape => tab.press("escape")
      }

      expect tab.count(css(question)) == 0
      expect tab.value("Table of springs") == if answer == :agree { offered } else { typed }
    }
  }
}

test "a file that differs from the box only in its kind of line break asks nothing" {
  tab = open_tab("/")
  tab.add_file("offered.csv", "text/csv", offered.replace("\n", "\r\n").bytes)
  tab.click("Paste springs")
  tab.type("Table of springs", offered)
  offer(tab, :dropped_file)
  expect tab.count(css(question)) == 0 and tab.has_text(css(".verdict"), "Found 1 spring")
}

// The buttons are found on the page, so that one that's added later is tried too.
test "without a yes, no button in the dialog loses the plan or what's been typed" {
  set_time_limit(2m)
  tab = open_tab("/")
  use_springs(tab, three_springs)
  saved = tab.stored(:local, "plan")
  tab.click("Paste springs")
  tab.type("Table of springs", "Spring,Nara")
  for label in tab.texts(css(".paste form button:enabled")) {
    tab.click(label)
    if tab.count(css(question)) > 0 { tab.press("escape") }
    if tab.count(css(".paste")) == 0 { tab.click("Paste springs") }
    expect tab.stored(:local, "plan") == saved and tab.value("Table of springs") == "Spring,Nara"
  }
}

test "a refused table is told to separate its columns just when its first row has one cell" {
  advice = "The first row has only one cell. Separate the columns with commas or tabs."
  tab = open_tab("/")
  tab.click("Paste springs")
  unseparated: List<Text> = [
    "Spring Kyoto\nA 3/26",
    "Spring Kyoto" + "\nA 3/26".repeat(9),
    "Spring Kyoto\nA,3/26",
    "Spring Kyoto",
    "Spring\n3/28 x",
  ]
  for table in unseparated {
    tab.type("Table of springs", table)
    expect tab.is_disabled("Use these springs") and tab.is_visible(advice)
  }

  for table in ["Kyoto\n3/26", "Spring,Kyoto\nA 3/26", ",Kyoto\nA,soon", ",,"] {
    tab.type("Table of springs", table)
    expect not tab.is_visible(advice)
  }
}

test "a table that lacks a booked city is refused, and any other keeps the booking" {
  tab = open_tab("/")
  book(tab, 2)
  tab.click("Paste springs")
  tab.type("Table of springs", "Spring,Sendai\nA,4/15")
  expect tab.is_disabled("Use these springs")
  expect tab.has_text(css(".verdict .danger"), "Kyoto is booked for 4–8 Apr")
  tab.type("Table of springs", "Spring,Sendai,kyoto\nA,4/15,4/5")
  tab.click("Use these springs")
  tab.reload()
  expect blocks(tab)[0] == "kyoto, 4–8 Apr, booked, catches 1 of 1 spring"
  tab.press_in(css("#block-0"), "b")
  use_springs(tab, "Spring,Sendai\nA,4/15")
  expect blocks(tab) == ["Sendai, 15–18 Apr, catches 1 of 1 spring"]
}

test "ditto marks are refused, and a name with quotation marks is kept through an edit" {
  tab = open_tab("/")
  tab.click("Paste springs")
  tab.type("Table of springs", "Kyoto\n3/30\n\"\n\"\n4/8")
  expect tab.texts(css(".verdict li, .verdict p"))
    == ["Line 3 has a cell that's only a quotation mark. Write the cell out."]
  expect tab.is_disabled("Use these springs")

  tab.type("Table of springs", "")
  tab.paste(
    "Table of springs",
    "Spring\tKyoto\tSendai\nThe \"warm\" one\t3/30\t4/8\nCold\t4/8\t4/18",
  )
  expect tab.has_text(css(".verdict"), "Found 2 springs in 2 cities")
  tab.click("Use these springs")
  tab.click("Paste springs")
  tab.click("Edit the current springs")
  tab.click("Use these springs")
  expect tab.has_text(css(".headline"), "in 1 of 2 springs")
  expect tab.texts(css(".springs .link")) == [`The "warm" one`, "Cold"]
}

test "a table that lacks two booked cities names both, in the trip's order" {
  tab = open_tab("/")
  for at in [4, 2] { book(tab, at) }
  tab.click("Paste springs")
  tab.type("Table of springs", "Spring,Fukuoka\nA,3/30")
  expect tab.is_disabled("Use these springs")
  expect tab.texts(css(".verdict .danger")) == [
    "This table can't be used, since it lacks a city where a stay is booked: Kyoto is booked for 4–8 Apr and Sendai is booked for 15–18 Apr. Add the city, or unmark the stay.",
  ]
}

test "a table with none of her cities leaves no stays, until the sample is brought back" {
  tab = open_tab("/")
  use_springs(tab, "Spring|Nara\nA|4/1")
  expect tab.is_visible("The trip is now scored against 1 spring in 1 city.")
  expect tab.texts(css(".odds, .headline h2")) == ["0%", "No stays yet"]
  expect tab.texts(css(".advice p")) == ["Add a stay first.", "Add a stay first."]
  for button in ["Paste springs", "Start over with the sample", "Start over"] { tab.click(button) }
  expect tab.is_visible("The sample is back. Undo returns to your plan.")
}

test "a table with spaces and several styles of date is warned about, scored and advised on" {
  tab = open_tab("/")
  tab.click("Paste springs")
  tab.paste(
    "Table of springs",
    "Spring, Kyoto, Sendai, Hirosaki\nWarm, 3/30, 4/8, 4/21\nCold, 4/8 to 4/14, 18 Apr, 5月1日",
  )
  expect tab.texts(css(".verdict .warning"))
    == ["There are no dates for Fukuoka and Hakodate, so she'll no longer stay there."]
  tab.click("Use these springs")
  expect tab.has_text(css(".headline"), "in 1 of 2 springs")
  expect tab.texts(css("#extra-day li")) == ["Kyoto, arrive a day earlier Adds 3 Apr +1 sighting"]
}
