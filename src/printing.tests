// A deal on paper. These need layout, so they run in Chromium.
import test_tabs { BrowserTab, css }
import server/scenarios { TestClient }
import ../share/terms { terms_for }
import ./helpers/accounts { invited }
import ./helpers/crew { give }
import ./helpers/office { close, confirming }
import ./main { play }
import ./people
import ./rounds
import ./waiting { Choice }

// Each is as long as "Alexandra Fitzgerald".
fn long_name(place: Int) -> Text { "Alexandra Fitzgera{10 + place}" }

// The first two of Hal's fifty people can sign in.
data Firm { hal: TestClient, givers: List<TestClient>, ids: List<Text> }

fn Firm.new() -> Firm {
  (hal, _) = invited("Hal", :head)
  givers = List.filled_by(2, place => invited(long_name(place)).0)
  for place in 2..50 {
    hal.send(Server.people.invite(long_name(place), "p{place}@example.com", :member))
  }

  members = hal.send(Server.people.colleagues()).filter(person => person.name != "Ada")
  Firm { hal, givers, ids: members.map(person => copy person.id) }
}

// The first two give each other 70 and 60, and the last person the rest. Returns the deal's id.
fn Firm.open_deal(self, size: Int) -> Text {
  id = @hal.send(Server.rounds.open(terms_for(@ids[..size], 1_000_000_000)))
  for place, most in [70, 60] {
    give(@givers[place], id, [most] + List.filled(size - 3, 0) + [100 - most])
  }

  id
}

// The width of upright A4 in pixels, less Chromium's margins. Letter is wider.
const a4_width = 717

fn print(tab: BrowserTab, width: Int) {
  tab.resize(width, 1000)
  tab.set_printing(true)
}

fn fits(tab: BrowserTab, selector: Str, width: Int) -> Bool {
  tab.bounding_boxes(css(selector)).all(box => box.x >= 0.0 and box.x + box.width <= F64(width))
}

// A name's second word is its longer, so it takes a third line just if it's broken inside a word.
fn are_whole(tab: BrowserTab, selector: Str) -> Bool {
  tab.bounding_boxes(css(selector)).all(box => box.height < 42.0)
}

test "a printed deal has all of its points on the paper, and whole names"
    with scenarios, test_tabs {
  set_time_limit(3m)
  size = each(10, 20, 50)
  play(() => {
    firm = Firm()
    id = firm.open_deal(size)
    close(firm.hal, id)
    tab = firm.hal.open_tab("/deals/{id}")
    print(tab, a4_width)
    expect tab.texts(css(".cell")).count(text => text != "–") == size * (size - 1)
    expect fits(tab, ".cell", a4_width) and are_whole(tab, ".points-grid .name")
  })
}

// Each giver's name, and then each of their gifts with its receiver's, as the screen's grid has
// them.
fn gifts_on_screen(tab: BrowserTab) -> List<Text> {
  (givers, cells) = (tab.texts(css(".points-grid .name")), tab.texts(css(".cell")))
  receivers = tab.texts(css(".points-grid th"))[1..].map(header => header.replace("To ", "to "))
  List
    .filled_by(givers.size, row => {
      gifts = List.filled_by(givers.size, i => "{cells[row * givers.size + i]} {receivers[i]}")
      [givers[row]] + gifts
    })
    .flat_map(row => copy row)
}

fn expect_fits_on_paper(tab: BrowserTab, width: Int) {
  print(tab, width)
  expect fits(tab, "main :is(td, li, p, .card, .name, .cell)", width)
  expect not tab.overflows_horizontally(css("html, main td, main .cell"))
  expect are_whole(tab, ".name, .receiver")
}

// A header that's on an earlier sheet is no use, so each number has to have its receiver beside it.
test "whatever a deal's screen shows fits on paper, with each gift under its giver and receiver"
    with scenarios, test_tabs {
  set_time_limit(5m)
  size = each(3, 7, 50)
  play(() => {
    (firm, (pat, _)) = (Firm(), invited("Pat", :payroll))
    id = firm.open_deal(size)
    tab = firm.hal.open_tab("/deals/{id}")
    expected = gifts_on_screen(tab)
    expect expected.size == size * (size + 1)

    // The last is A4 with margins of an inch.
    widths = [739, a4_width, 601]
    for width in widths {
      expect_fits_on_paper(tab, width)
      expect tab.texts(css(".points-grid .name, .points-grid td:has(.cell)")) == expected
    }

    // An award that's in a run has the longest words beside it.
    close(firm.hal, id)
    choice = Choice { deal_ids: Set.of([id]), person_ids: Set.of(firm.ids) }
    _ = pat.send(confirming(pat.send(Server.waiting.preview(choice)), "2027-11-30"))
    for reader in [copy firm.hal, pat, copy firm.givers[0]] {
      closed = reader.open_tab("/deals/{id}")
      for width in widths { expect_fits_on_paper(closed, width) }
    }
  })
}
