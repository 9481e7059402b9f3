import test_tabs { BrowserTab, css }
import server/scenarios { becomes_true, wait }
import ./account { signed_in }
import ./main { play }
import ./people { have_renamed, invited }
import ./studio {
  Studio, add, clear, correct, measure, measured_by_cy, mixed_up_by_cy, size, throwing, thrown,
}
import ./entries

with scenarios, test_tabs

fn open_anns(studio: Studio) -> BrowserTab {
  tab = studio.bo.open_tab(studio.address())
  tab.click("ann")
  tab
}

fn column(tab: BrowserTab, number: Int) -> List<Text> {
  tab.texts(css("tbody tr > :nth-child({number})"))
}

test "a scorecard gives the figures, and plots every bowl with a box around the set" {
  play(() => {
    studio = thrown()
    invited("cy").0.send(Server.entries.enter(studio.id))
    tab = open_anns(studio)
    expect tab.texts(css("dd")) == ["2 of 2", "11 mm", "3 mm", "8 mm"]
    expect tab.texts(css(".spare")) == ["2"] and tab.texts(css("text.chosen")) == ["1, 3, 4, 5"]
    expect tab.count(css("circle.chosen")) == 4

    // Heights of 70 to 90 give 10 units to a millimeter, and 80 × 133.5 is at (258, 130).
    stray = css(".spare circle")
    expect tab.attribute(stray, "cx") == "123" and tab.attribute(stray, "cy") == "30"
    fifth = css("circle.chosen:last-child")
    expect tab.attribute(fifth, "cx") == "313" and tab.attribute(fifth, "cy") == "220"
    expect tab.attribute(css(".set-box"), "d") == "M313 230H393V200H313Z"
    expect tab.texts(css(".height-tick")) == ["70", "75", "80", "85", "90"]
    expect tab.texts(css(".width-tick")).join(" ") == "115 120 125 130 135 140 145 150"

    tab.click("Spring Throwdown")
    expect tab.texts(css(".standing h3")) == ["bo", "ann"]
    tab.click(css("a", text: "bo"))
    expect tab.texts(css("dd")) == ["1 of 2", "7 mm", "5 mm", "2 mm"]
  })
}

test "four identical bowls score 0, and can still be plotted" {
  play(() => {
    studio = throwing()
    studio.throw(studio.ann_id, [(70, 140), (70, 140), (70, 140), (70, 140)])
    tab = open_anns(studio)
    expect tab.texts(css("dd")) == ["1 of 1", "0 mm", "0 mm", "0 mm"]
    expect tab.texts(css("text.chosen")) == ["1, 2, 3, 4"]
      and tab.attribute(css("circle.chosen:last-child"), "cx") == "258"
  })
}

test "the log keeps who measured what, through a correction and a clearing" {
  play(() => {
    studio = thrown()
    clear(studio.bo, studio.anns(2), size(90, 120))
    measure(studio.bo, studio.anns(2), size(91, 122))
    tab = open_anns(studio)
    expect column(tab, 1)[..5] == ["Bowl 1", "Bowl 2", "Bowl 2", "Bowl 2", "Bowl 3"]
    expect column(tab, 2) == ["72", "90", "", "91", "70", "73", "71"]
    expect column(tab, 3) == ["140", "120", "", "122", "147", "141", "139"]
    expect column(tab, 4) == ["meg", "meg", "bo", "bo", "meg", "meg", "meg"]
    expect column(tab, 6)[..5] == ["In the set", "Replaced", "Cleared", "Measured", "In the set"]
  })
}

test "the log sorts by height or by width, as numbers, with a clearing last" {
  play(() => {
    studio = throwing()
    studio.throw(studio.ann_id, [(100, 99), (9, 150), (70, 140)])
    clear(studio.bo, studio.anns(1), size(100, 99))
    tab = open_anns(studio)
    tab.click("Height (mm)")
    expect column(tab, 2) == ["9", "70", "100", ""]
    tab.click("Width (mm)")
    expect column(tab, 3) == ["99", "140", "150", ""]
  })
}

test "a swap's line says who made it and when, and names the other bowl" {
  play(() => {
    ((studio, cy), (di, _)) = (mixed_up_by_cy(), invited("di"))
    wait(10m)
    studio.swap(di, studio.anns(4), studio.bos(2))
    add(studio.ann, studio.anns_slot(5))
    studio.swap(cy, studio.anns(4), studio.anns(5))
    tab = open_anns(studio)
    expect column(tab, 1)[3..] == ["Bowl 4", "Bowl 4", "Bowl 4", "Bowl 5"]
    expect column(tab, 2)[3..] == ["81", "83", "", "83"]
    expect column(tab, 3)[3..] == ["151", "150", "", "150"]
    expect column(tab, 4)[3..] == [
      "cy",
      "di swapped with bo's bowl 2",
      "cy swapped with ann's bowl 5",
      "cy swapped with ann's bowl 4",
    ]

    expect column(tab, 5)[3].contains("9:00") and column(tab, 5)[4].contains("9:10")
    expect column(tab, 6)[3..] == ["Replaced", "Replaced", "Cleared", "In the set"]

    have_renamed("ann", "Annie")
    tab.visit("{studio.address()}/potters/{studio.bo_id}")
    expect column(tab, 4) == ["cy", "cy", "di swapped with Annie's bowl 4", "cy", "cy"]
  })
}

test "an unranked potter's scorecard says why, and someone who hasn't entered has none" {
  play(() => {
    studio = throwing()
    studio.throw(studio.ann_id, [(70, 140)])
    tab = open_anns(studio)
    expect tab.is_visible("Unranked, with 1 measured bowl. It takes four to make a set.")
    tab.visit("{studio.address()}/potters/{studio.meg_id}")
    expect tab.is_visible("That potter isn't in this contest. They may have withdrawn.")
  })
}

fn challenge_column(tab: BrowserTab, number: Int) -> List<Text> {
  tab.texts(css(".challenges tbody tr > :nth-child({number})"))
}

test "a scorecard lists the challenges to its potter's bowls, oldest first, with how each ended" {
  play(() => {
    (studio, cy) = measured_by_cy()
    tab = open_anns(studio)
    expect not tab.is_visible("Challenges")
    studio.challenge(studio.bo, studio.anns(4))
    studio.rule(studio.meg, studio.anns(4), size(69, 141))
    studio.use_up_megs_lines()
    studio.dismiss(studio.meg, studio.anns(1))
    correct(cy, studio.anns(1), size(80, 140), size(75, 140))
    wait(10m)
    studio.challenge(studio.ann, studio.anns(1))
    wait(10m)
    studio.rule(signed_in("admin"), studio.anns(1), size(70, 140))
    studio.challenge(studio.ann, studio.bos(1))
    studio.challenge(studio.bo, studio.anns(2))

    expect becomes_true(
      5s,
      () => challenge_column(tab, 1) == ["Bowl 4", "Bowl 1", "Bowl 1", "Bowl 2"],
    )
    expect challenge_column(tab, 2) == ["bo", "ann", "ann", "bo"]
    for i, time in ["9:00", "9:00", "9:10", "9:20"] {
      expect challenge_column(tab, 3)[i].contains(time)
    }

    expect challenge_column(tab, 4) == ["70 × 142", "80 × 140", "75 × 140", "71 × 141"]
    expect challenge_column(tab, 5) == ["Lost", "Dismissed", "Upheld", "Open"]
    expect challenge_column(tab, 6) == ["meg", "meg", "Admin", ""]
  })
}
