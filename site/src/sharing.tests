// Tests of copying a link in one browser, and opening it in another.
import test_tabs { BrowserTab, css, open_tab }
import ./names { first_portrait, own, shared }
import ./own_pair { expect_one_framing, expect_one_spot, keep_from_one_spot, keep_with_one_framing }
import ./reading { changes, settings }
import ./sayings { Saying }
import ./steps { say, set_limit, set_opening, set_sensor }

with test_tabs

const refusal = "This link doesn't hold a pair that can be shown."

// Presses "Copy link", and gives the address without its site.
fn copy_link(tab: BrowserTab) -> Text {
  tab.click("Copy link")
  address = tab.copied() else panic("nothing was copied")
  expect address.starts_with("http") and tab.value("Link to your pair") == address
  expect tab.is_visible("Copied. This link holds both pictures:")
  "/{address.cut_last('/').1 else panic("it has no path")}"
}

fn his_link() -> Text {
  tab = open_tab("/", browser: "his")
  keep_with_one_framing(tab)
  copy_link(tab)
}

// Her browser has a pair of its own, and one answer.
fn her_tab() -> BrowserTab {
  tab = open_tab("/")
  keep_from_one_spot(tab)
  say(tab, :thirds, "True")
  tab
}

fn saved(tab: BrowserTab) -> List<(Text, Text?)> {
  tab.stored_keys(:local).map(key => (key, tab.stored(:local, key)))
}

test "a link shows its pair, and changes nothing of hers until she makes it hers" {
  set_time_limit(120s)
  before = saved(her_tab())
  tab = open_tab(his_link())
  expect tab.texts(css("section[id$=pair] h2")) == ["A shared pair", "Your own pair"]
  expect_one_framing(tab, shared)
  expect_one_spot(tab, own)
  expect tab.is_visible("You've judged 1 of 6.") and settings(tab) == first_portrait
  tab.click(css("{shared} button", text: "Try B on your camera"))
  expect settings(tab) == "4.764 m | f/2.8 | 30 µm | 4.764 m | 135 mm | Full frame"
  expect saved(tab) == before
  tab.click("Back to the shared pair")
  expect tab.is_focused(css(shared))
  tab.click(css("{shared} button", text: "Make this my pair"))
  expect tab.count(css(shared)) == 0 and tab.is_focused(css(own))
  tab.reload()
  expect tab.count(css(shared)) == 0
  expect_one_framing(tab, own)
}

test "a shared pair that's closed stays closed, and hers stays hers" {
  set_time_limit(120s)
  _ = her_tab()
  tab = open_tab(his_link())
  tab.reload()
  expect tab.is_visible("A shared pair")
  tab.press_in("Close", "enter")
  expect tab.count(css(shared)) == 0 and tab.is_focused(css(own)) and tab.address() == "/"
  tab.reload()
  expect tab.count(css(shared)) == 0
  expect_one_spot(tab, own)
}

test "a link is brought into view, even one that's refused, and fits a phone" {
  set_time_limit(120s)
  (address, width) = (his_link(), each(320, 1280))
  for opened in [address, "/#pair=085"] {
    tab = test_tabs.open_blank_tab()
    tab.resize(width, 700)
    tab.visit(opened)
    expect tab.is_focused(css(shared)) and 0.0 <= tab.bounding_box(css(shared)).y < 100.0
    expect not tab.overflows_horizontally(css("html"))
    tab.click("Close")
    expect 0.0 <= tab.bounding_box(css(own)).y < 100.0
  }
}

test "a link that she copies beside a shared pair holds her own, and only until it changes" {
  set_time_limit(120s)
  _ = her_tab()
  tab = open_tab(his_link())
  expect_one_spot(open_tab(copy_link(tab), browser: "a third"), shared)
  tab.click("Swap A and B")
  expect tab.count(css("textarea")) == 0 and not tab.has_text(css(own), "Copied")
  swapped = open_tab(copy_link(tab), browser: "a third")
  expect changes(swapped, shared)[0] == "Focal length 135 mm 85 mm"
}

test "a link that's pasted into the open page leaves the camera as it is" {
  tab = open_tab("/")
  keep_from_one_spot(tab)
  tab.visit(copy_link(tab))
  expect_one_spot(tab, shared)
  expect tab.is_focused(css(shared))
  expect settings(tab) == "3 m | f/2.8 | 30 µm | 3 m | 135 mm | Full frame"
}

test "a link leaves out the query and the fragment that the page was opened with" {
  tab = open_tab("/?from=newsletter#sayings")
  tab.click("Keep as A")
  set_opening(tab, 8.0)
  tab.click("Keep as B")
  expect copy_link(tab)
    == "/#pair=100-020-03000-02300-03000-09000-030-full-100-080-03000-02300-03000-09000-030-full"
}

test "no link can be copied while a letter is missing" {
  tab = open_tab("/")
  for letter in ["A", "B"] {
    expect not tab.is_visible("Copy link")
    tab.click("Keep as {letter}")
  }

  expect tab.is_visible("Copy link")
}

test "a link that's cut short, unreadable or beyond the camera's limits is refused" {
  set_time_limit(120s)
  his = open_tab("/", browser: "his")
  set_limit(his, 100)
  keep_from_one_spot(his)
  address = copy_link(his)
  expect address.ends_with("-100-full")

  tab = her_tab()
  before = saved(tab)
  var damaged: List<Text> = [
    address.replace("135", "201"), address.replace("09000", "02900"), address + "x",
    "/#pair=%E0%A4%A", "/#pair=<b>",
  ]
  for size in "/#p".size..address.size { damaged.push(address.first_bytes(size)) }
  for opened in damaged {
    tab.visit(opened)
    expect tab.texts(css(shared)) == ["{refusal} Close"] and saved(tab) == before
  }

  // The rest of the page works as usual.
  expect_one_spot(tab, own)
  set_sensor(tab, :half)
  expect settings(tab).ends_with("Half size")
  tab.click("Close")
  tab.reload()
  expect not tab.is_visible(refusal)
}

test "a link to a part of the page isn't taken for a pair" {
  expect open_tab(each("/", "/#sayings", "/#picture")).count(css(shared)) == 0
}

test "no picture borrows another's blur, with every pair open" {
  set_time_limit(120s)
  _ = her_tab()
  tab = open_tab(his_link())
  say(tab, :long_lens, "True")
  for section in [own, shared] {
    for place in 1..=2 {
      filter = "{section} figure:nth-child({place}) .layer-tree filter:first-child"
      id = tab.attribute(css(filter), "id") else panic("it has no id")
      expect tab.count(css("filter[id={id}]")) == 1
    }
  }
}

test "all 18 pictures can be open at once, and each layer is blurred by its own filters" {
  set_time_limit(120s)
  _ = her_tab()
  tab = open_tab(his_link())
  for saying in Saying.all { say(tab, saying, "True") }
  var photos: List<Text> = ["#picture", "#whole-view"]
  for section in Saying.all.map(saying => "#saying-{saying.name}") + ["{own}", "{shared}"] {
    for place in 1..=2 { photos.push("{section} figure:nth-child({place})") }
  }

  var ids = Set<Text>()
  for photo in photos {
    for layer in ["horizon", "tree", "subject", "flower"] {
      // The painting and then the lights each come just after their filter.
      for place in [1, 3] {
        filter = "{photo} .layer-{layer} > filter:nth-child({place})"
        id = tab.attribute(css(filter), "id") else panic("it has no id")
        expect tab.attribute(css("{filter} + g"), "filter") == "url(#{id})"
        ids.add(id)
      }
    }
  }

  expect tab.count(css(".photo")) == 18 and photos.size == 18
  expect tab.count(css("filter")) == ids.size and tab.count(css("[filter]")) == ids.size
}
