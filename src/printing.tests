// A deal on paper. These need layout, so they run in Chromium.
import test_tabs { BrowserTab, css }
import server/scenarios { TestClient }
import ../share/terms { terms_for }
import ./crew { give }
import ./main { play }
import ./office { close }
import ./people { invited }
import ./rounds

// Each is as long as "Alexandra Fitzgerald".
fn long_name(place: Int) -> Text { "Alexandra Fitzgera{10 + place}" }

// The first two of Hal's fifty people can sign in.
data Firm { hal: TestClient, givers: List<TestClient>, ids: List<Text> }

fn Firm.new() -> Firm {
  (hal, _) = invited("Hal", :head)
  givers = List.filled_by(2, place => invited(long_name(place)).0)
  for place in 2..50 {
    hal.send(Server.people.invite(long_name(place), "p{place}@example.com", :member))
  }

  members = hal.send(Server.people.colleagues()).filter(person => person.name != "Ada")
  Firm { hal, givers, ids: members.map(person => copy person.id) }
}

// The first two give each other 70 and 60, and the last person the rest. Returns the deal's id.
fn Firm.open_deal(self, size: Int) -> Text {
  id = @hal.send(Server.rounds.open(terms_for(@ids[..size], 1_000_000_000)))
  for place, most in [70, 60] {
    give(@givers[place], id, [most] + List.filled(size - 3, 0) + [100 - most])
  }

  id
}

// The width of upright A4 in pixels, less Chromium's margins. Letter is wider.
const a4_width = 717

fn print(tab: BrowserTab, width: Int) {
  tab.resize(width, 1000)
  tab.set_printing(true)
}

fn fits(tab: BrowserTab, selector: Str, width: Int) -> Bool {
  tab.bounding_boxes(css(selector)).all(box => box.x >= 0.0 and box.x + box.width <= F64(width))
}

// A name's second word is its longer, so it takes a third line just if it's broken inside a word.
fn are_whole(tab: BrowserTab, selector: Str) -> Bool {
  tab.bounding_boxes(css(selector)).all(box => box.height < 48.0)
}

test "a printed deal has all of its points on the paper, and whole names"
    with scenarios, test_tabs {
  set_time_limit(3m)
  size = each(10, 20, 50)
  play(() => {
    firm = Firm()
    id = firm.open_deal(size)
    close(firm.hal, id)
    tab = firm.hal.open_tab("/deals/{id}")
    print(tab, a4_width)
    expect tab.texts(css(".cell")).count(text => text != "–") == size * (size - 1)
    expect fits(tab, ".cell", a4_width) and are_whole(tab, ".points-grid .name")
  })
}
