// A deal on paper. These need layout, so they run in Chromium.
import test_tabs { BrowserTab, css }
import server/scenarios
import ../share/terms { terms_for }
import ./helpers/accounts { invited }
import ./helpers/crew { close, give }
import ./helpers/crowd { Crowd }
import ./helpers/office { confirming }
import ./main { play }
import ./rounds
import ./waiting { Choice }

// The first two give each other 70 and 60, and the last person the rest. Returns the deal's id.
fn paired_deal(crowd: Crowd, size: Int) -> Text {
  id = crowd.hal.send(Server.rounds.open(terms_for(crowd.ids[..size], 1_000_000_000)))
  for place, most in [70, 60] {
    give(crowd.givers[place], id, [most] + List.filled(size - 3, 0) + [100 - most])
  }

  id
}

// The width of upright A4 in pixels, less Chromium's margins. Letter is wider.
const a4_width = 717

fn print(tab: BrowserTab, width: Int) {
  tab.resize(width, 1000)
  tab.set_printing(true)
}

fn fits(tab: BrowserTab, selector: Str, width: Int) -> Bool {
  tab.bounding_boxes(css(selector)).all(box => box.x >= 0.0 and box.x + box.width <= F64(width))
}

// A name's second word is its longer, so it takes a third line just if it's broken inside a word.
fn are_whole(tab: BrowserTab, selector: Str) -> Bool {
  tab.bounding_boxes(css(selector)).all(box => box.height < 42.0)
}

test "a printed deal has all of its points on the paper, and whole names"
    with scenarios, test_tabs {
  set_time_limit(3m)
  size = each(10, 20, 50)
  play(() => {
    crowd = Crowd()
    id = paired_deal(crowd, size)
    close(crowd.hal, id)
    tab = crowd.hal.open_tab("/deals/{id}")
    print(tab, a4_width)
    expect tab.texts(css(".cell")).count(text => text != "–") == size * (size - 1)
    expect fits(tab, ".cell", a4_width) and are_whole(tab, ".points-grid .name")
  })
}

// Each giver's name, and then each of their gifts with its receiver's, as the screen's grid has
// them.
fn gifts_on_screen(tab: BrowserTab) -> List<Text> {
  (givers, cells) = (tab.texts(css(".points-grid .name")), tab.texts(css(".cell")))
  receivers = tab.texts(css(".points-grid th"))[1..].map(header => header.replace("To ", "to "))
  List
    .filled_by(givers.size, row => {
      gifts = List.filled_by(givers.size, i => "{cells[row * givers.size + i]} {receivers[i]}")
      [givers[row]] + gifts
    })
    .flat_map(row => copy row)
}

fn expect_fits_on_paper(tab: BrowserTab, width: Int) {
  print(tab, width)
  expect fits(tab, "main :is(td, li, p, .card, .name, .cell)", width)
  expect not tab.overflows_horizontally(css("html, main td, main .cell"))
  expect are_whole(tab, ".name, .receiver")
}

// A header that's on an earlier sheet is no use, so each number has to have its receiver beside it.
test "whatever a deal's screen shows fits on paper, with each gift under its giver and receiver"
    with scenarios, test_tabs {
  set_time_limit(5m)
  size = each(3, 7, 50)
  play(() => {
    (crowd, (pat, _)) = (Crowd(), invited("Pat", :payroll))
    id = paired_deal(crowd, size)
    tab = crowd.hal.open_tab("/deals/{id}")
    expected = gifts_on_screen(tab)
    expect expected.size == size * (size + 1)

    // The last is A4 with margins of an inch.
    widths = [739, a4_width, 601]
    for width in widths {
      expect_fits_on_paper(tab, width)
      expect tab.texts(css(".points-grid .name, .points-grid td:has(.cell)")) == expected
    }

    // An award that's in a run has the longest words beside it.
    close(crowd.hal, id)
    choice = Choice { deal_ids: Set.of([id]), person_ids: Set.of(crowd.ids) }
    _ = pat.send(confirming(pat.send(Server.waiting.preview(choice)), "2027-11-30"))
    for reader in [copy crowd.hal, pat, copy crowd.givers[0]] {
      closed = reader.open_tab("/deals/{id}")
      for width in widths { expect_fits_on_paper(closed, width) }
    }
  })
}
