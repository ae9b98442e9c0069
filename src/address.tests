import random
import ./spellings { Page }

pub fn tidied(written: Str) -> Address { tidy(written) else panic("{written} was refused") }

test "noise is stripped from the address that readers get" {
  for (written, expected) in [
    (" HTTPS://Example.COM.:443 ", "https://example.com/"),
    ("http://www.example.com:80/a/./b/../C/", "http://www.example.com/a/C/"),
    (
      "https://example.com/a?utm_source=x&b=2&FBCLID=y&&a=1#top",
      "https://example.com/a?b=2&a=1#top",
    ),
    ("https://example.com/a?%75tm_medium=x", "https://example.com/a"),
    ("https://example.com:8443/é b", "https://example.com:8443/%C3%A9%20b"),
    ("https://example.com/?gclid=1#/kites/2", "https://example.com/#/kites/2"),
    ("https://example.com/#/é <5%>", "https://example.com/#/%C3%A9%20%3C5%25%3E"),
    ("http://[2001:DB8::1]/", "http://[2001:db8:0:0:0:0:0:1]/"),
  ] {
    expect tidied(written).url == expected
  }
}

test "a second # in a route is left as it was written" {
  written = "https://a.example/{each("#/guide#install", "#/#kites:a.example", "#/%23kites#top")}"
  expect tidied(" {written} ").url == written
}

test "spellings of one address have one identity" {
  identity = tidied("https://example.com/Kite_(toy)?a=1&b=x+y").identity
  origin = each("http://example.com", "https://WWW.example.com:443", "http://example.com.:80")
  path = each("/Kite_%28toy%29", "/%4bite_(toy)/", "/x/../Kite_(toy)/index.html")
  query = each("?b=x%20y&a=1", "?a=%31&utm_campaign=z&b=x y&", "?_ga=1&a=1&b=x+y#part-2")
  expect tidied("{origin}{path}{query}").identity == identity
}

test "escapes in a route, a bare % and a slash after index.html make no difference" {
  for (one, other) in [
    ("#/é(b)", "#/%c3%a9%28b%29"),
    ("?q=100%+off", "?q=100%25%20off"),
    ("a/index.html/", "a"),
  ] {
    expect tidied("https://a.example/{one}").identity
      == tidied("https://a.example/{other}").identity
  }
}

test "different pages have different identities" {
  pages = [
    "example.com/", "example.org/", "blog.example.com/", "example.com:8080/", "www.com/", "com/",
    "example.com/a", "example.com/A", "example.com/a/b", "example.com/a%2Fb", "example.com/a//b",
    "example.com/a%252Fb", "example.com/a+b", "example.com/a%20b", "example.com/myindex.html",
    "example.com/?a=1&b=2", "example.com/?a=1%26b=2", "example.com/%3Fa=1&b=2",
    "example.com/?a=1&a=2", "example.com/?a=2&a=1", "example.com/?q=c++", "example.com/?q=c%2B%2B",
    "example.com/?ref=main", "example.com/?q=utm_source", "example.com/?q=%FF",
    "example.com/?q=%FE", "example.com/?q=%", "example.com/#/a", "example.com/#/b",
    "example.com/#!a", "example.com/#/a#s", "example.com/#/a#t", "example.com/#/a?x=1#s",
    "example.com/#/a?x=1#t", "example.com/#/a#s?x=1",
  ]

  expect Set.of(pages.map(page => tidied("https://{page}").identity)).size == pages.size
}

test "an address's site ignores its spelling and port, and an IP address is a site of its own" {
  expect tidied("https://Blog.Example.com.:8443/a").site == "example.com"
  expect tidied("https://www.github.io/").site == tidied("https://github.io/").site
  expect tidied("http://192.0.2.7/").site == "192.0.2.7"
}

test "two hosts are one site exactly when they have one owner" {
  // These are written out again, so that a name that's missing from the program's lists fails.
  suffixes = """
    com de dev fr au ac.uk co.uk com.au edu.au go.jp gob.mx gov.uk govt.nz ltd.uk me.uk ne.jp net.au
    or.jp org.uk sch.id asn.au gouv.fr workers.dev bearblog.dev blogspot.com codeberg.page github.io
    gitlab.io itch.io neocities.org netlify.app pages.dev substack.com tumblr.com vercel.app
    wordpress.com
    """

  (subdomain, owner) = (each("", "www.", "blog.", "a.b."), each("kites", "myasn", "coworkers"))
  for suffix in suffixes.words() {
    expect tidied("https://{subdomain}{owner}.{suffix}/").site == "{owner}.{suffix}"
  }
}

// A member hides or unhides a site by the name that a link shows for it.
test "a site's own name is on that site, and so are its subdomains" {
  host = each("", "www.", "www.www.", "a.www.", "a.b.")
    + each("gov.uk", "github.io", "asn.au", "example.com")
  site = tidied("https://{host}/").site
  expect tidied("https://{site}/").site == site
  expect tidied("https://news.www.gov.uk/").site == tidied("https://www.gov.uk/").site
}

test "anything but a plain web address is refused" {
  written = each(
    "",
    "example.com",
    "//example.com",
    "javascript:alert(1)",
    "ftp://example.com/",
    "https:///a",
    "https://bank.example@example.com/",
    "https://example.com/a\nb",
    "https://0x7f.1/",
    "https://münchen.example/",
  )

  expect tidy(written) is none
}

const pieces: List<Text> = [
  "/", ".", "..", "?", "&", "=", "#", "!", "%", "%2e", "%2F", "+", " ", "é", "a", "index.html",
  "utm_a", ";", ";jsessionid=", "amp;", "#/", ":~:", ":",
]

test "tidying a tidy address changes nothing" (picks: List<u8>, rest: Text) {
  written = "https://example.com/{picks.map(pick => pieces[pick % pieces.size]).join("")}"
  for candidate in [written, written + rest, "http://{rest}"] {
    if tidy(candidate) is some(address) { expect tidy(address.url) == some(address) }
  }
}

const plain_pieces: List<Text> = ["/a", "?a", "&a", "=a", "#/a", "+", ";a", ":", "@", "%23", "%2f"]

test "an address with no noise reaches readers exactly as it was written" (picks: List<u8>) {
  pieces_used = picks.map(pick => plain_pieces[pick % plain_pieces.size])
  written = "https://example.com/a{pieces_used.join("")}"
  expect tidied(written).url == written
}

test "two spellings have one identity exactly when they're of the same page" (seed: u32) {
  var rng = random.new(seed), pages = Map<Text, Page>()
  for _ in 0..200 {
    page = spellings.any_page(edit rng)
    address = tidied(spellings.any_spelling(edit rng, page))
    expect tidied(spellings.any_spelling(edit rng, page)).identity == address.identity
    expect tidied(address.url) == address
    expect not address.url.contains("PHPSESSID") and not address.url.contains("utm_id")
    expect pages.get_or_insert(address.identity, page) == page
  }
}

test "however tracking is set off, the address is what it would be without it" (seed: u32) {
  var rng = random.new(seed)
  for _ in 0..50 {
    (plain, tracked) = spellings.params_with_tracking(edit rng)
    for before in ["?", "#", "#/t?", "#/t#", "#/t?x=1#s?"] {
      for after in ["", "#s"] {
        address = tidied("https://a.example/{before}{tracked}{after}")
        expect address.url == "https://a.example/{before}{plain}{after}"
        expect address == tidied(address.url)
      }
    }
  }
}

const fragment_pieces: List<Text> = [
  "a", "KEY", "/", "!", "=", "&", ";", "#", ":", "+", "%3D", "%2f",
]

test "any fragment loses just its noise, and chooses the page by what's left" (seed: u32) {
  var rng = random.new(seed)
  page = tidied("https://a.example/")
  for _ in 0..200 {
    left =
      List.filled_by(rng.below(5), _ => fragment_pieces[rng.below(fragment_pieces.size)]).join("")
    noisy = spellings.among_tracking(edit rng, left) + spellings.any_directive(edit rng)
    address = tidied("{page.url}#{noisy}")
    if left is "" | "/" | "!" {
      expect address == page
    } else {
      expect address.url == "{page.url}#{left}" and address == tidied(address.url)
      expect (address.identity != page.identity)
        == (left.starts_with("!") or left.has('=') or left.has('/'))
    }
  }
}

test "what only looks like noise in a fragment reaches readers" {
  fragment = each("#Why_kites?", "#utm_zones/33", "#&gid=1&pid=2", "#/a;utm_id=1/b", "#q=xtor")
  expect tidied("https://a.example/{fragment}").url == "https://a.example/{fragment}"
}

test "an escaped separator makes a difference only in a fragment's own query" {
  for (one, other, is_same) in [
    ("#map=17/51.5&layer=a", "#map=17%2f51.5%26layer%3Da", true),
    ("#/find?q=a&b=c", "#/find?q=a%26b=c", false),
    ("#/find?q=c++", "#/find?q=c%2B%2B", false),
    ("#/guide#install", "#/guide%23install", true),
    ("#/find?q=c#top", "#/find?q=c%23top", false),
  ] {
    (first, second) = (tidied("https://a.example/{one}"), tidied("https://a.example/{other}"))
    expect (first.identity == second.identity) == is_same
  }
}

test "an address has the identity that stored links were saved with" {
  for (written, identity) in [
    ("", "a.example?"),
    ("Kite_(toy)/?b=x+y&a#top", "a.example/Kite_%28toy%29?a=&b=x%20y"),
    ("#page=3", "a.example?#page%3D3?"),
    ("#!/kites/2?b=1", "a.example?#%21/kites/2?b=1"),
    ("#/guide#install?b=1", "a.example?#/guide%23install?b=1"),
    ("#/guide?b=1#install", "a.example?#/guide?b=1#install?"),
    ("#/guide?b=c?#why?##end", "a.example?#/guide?b=c%3F#why%23%23end?"),
  ] {
    expect tidied("https://a.example/{written}").identity == identity
  }
}

fn chooses_the_page(name: Str) -> Bool {
  (first, second) = (tidied("https://a.example/?{name}=1"), tidied("https://a.example/?{name}=2"))
  first.identity != second.identity and first.url == "https://a.example/?{name}=1"
}

test "every tracking parameter is stripped" {
  prefixed = spellings.tracking_prefixes.flat_map(prefix => [prefix, "{prefix}campaign"])
  for name in spellings.tracking_names + prefixed {
    expect tidied("https://a.example/?{name}=x&v=1") == tidied("https://a.example/?v=1")
  }
}

test "what follows a tracking parameter and a semicolon still chooses the page" {
  noise = each("PHPSESSID=ab", "utm_source=x;gclid=y")
  expect tidied("https://a.example/?{noise};topic=7.0") == tidied("https://a.example/?topic=7.0")
  expect tidied("https://a.example/?{noise};").url == "https://a.example/"
  expect tidied("https://a.example/?q=a;utm_source").url == "https://a.example/?q=a;utm_source"
}

test "tracking is stripped after a semicolon, and from a fragment that chooses the page" {
  for (written, expected) in [
    ("?topic=7.0;PHPSESSID=ab", "?topic=7.0"),
    ("?board=1;PHPSESSID=ab;topic=7", "?board=1;topic=7"),
    ("?utm_source=mail&amp;utm_medium=rss", ""),
    ("?amp&v=1&amp;utm_medium=rss", "?amp&v=1"),
    ("?amp;utm_medium=rss", "?amp"),
    ("?v=1&utm_medium=rss&amp;", "?v=1"),
    ("?v=1&utm_medium=rss&amp;p=2", "?v=1&amp;p=2"),
    ("?v=1&utm_medium=rss;amp;utm_id", "?v=1"),
    ("#/kites/2?utm_source=mail", "#/kites/2"),
    ("#!/kites?fbclid=x&id=2", "#!/kites?id=2"),
    ("#/?utm_source=mail", ""),
    ("#/?id=2", "#/?id=2"),
    ("#/kites?", "#/kites"),
    ("#PHPSESSID=ab;topic=7&amp;utm_medium=rss", "#topic=7"),
  ] {
    address = tidied("https://a.example/{written}")
    expect address.url == "https://a.example/{expected}" and address == tidied(address.url)
  }
}

test "a session in the path is stripped, and nothing else there is" {
  for (path, expected) in [
    ("/topic.jsp;jsessionid=AB12?id=7", "/topic.jsp?id=7"),
    ("/a;v=1;JSESSIONID=AB12;w=2/b", "/a;v=1;w=2/b"),
    ("/jsessionid=1/a;jsessionid;", "/jsessionid=1/a;jsessionid;"),
  ] {
    expect tidied("https://a.example{path}").url == "https://a.example{expected}"
  }
}

test "no other name is taken for tracking, however close it is to one that is" {
  // This begins from the program's own lists, so it meets any name that's added to them.
  for listed in tracking_names + tracking_prefixes {
    for name in [listed, listed[1..], listed[..listed.size - 1], "x{listed}", "{listed}x"] {
      is_tracking = spellings.tracking_names.has(name)
        or spellings.tracking_prefixes.any(prefix => name.starts_with(prefix))

      expect chooses_the_page(name) == not is_tracking
    }
  }
}

// This doesn't depend on any list of tracking names, so it still holds if both copies are edited.
test "the names that sites use to choose a page are kept" {
  in_use = """
    action aid article article_id asin board board_id campaign cat category cid code content
    content_id curid date diff doc doi f fid file forum gid hl id idx index item item_id itemid key
    keyword lang list locale medium mid model msg name news_id node oldid option page page_id
    pageid paged part path pid post post_id product product_id query ref rev search section session
    showtopic sid sku slug source src start story story_fbid tab tag term thread threadid tid title
    topic topic_id track type uid url user variant version video view year
    """

  for name in in_use.words() { expect chooses_the_page(name) }
  for first in "abcdefghijklmnopqrstuvwxyz".chars {
    expect chooses_the_page("{first}")
    for second in "abcdefghijklmnopqrstuvwxyz".chars { expect chooses_the_page("{first}{second}") }
  }
}
