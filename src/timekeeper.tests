// Pages keep up with the machine's clock, also after an outage or a failure of the disk.
import server/scenarios {
  Reply, anonymous, day, hour, move_clock, power_loss, send_sigterm, set_disk_fault, start, wait,
}
import ./main
import ./scene { add_link, asked_again, ids_on, sign_up, time_of, with_server }

with scenarios

test "links age while nobody writes" {
  with_server(() => {
    _ = add_link(sign_up("ann"), "https://kites.example")
    wait(day + 5s)
    expect anonymous().get("/front").int_at("entries.0.link.score") == 2500
  })
}

fn is_current(page: Reply) -> Bool { 0s <= Clock.now() - time_of(page) <= 1s }

// Starts the server, and asks as soon as it listens. The disk is slow, so that the request comes
// before anything that's saved in the background.
fn first_reply(path: Str) -> Reply {
  set_disk_fault(:slow(50ms))
  start([])
  var reply = anonymous().get(path)
  for _ in 0..1000 {
    if reply.end is not :refused { break }
    wait(5ms)
    reply = anonymous().get(path)
  }

  set_disk_fault(:ok)
  reply
}

test "the first page of a new store is current" {
  scenarios.run(main.main, autostart: false, () => { expect is_current(first_reply("/front")) })
}

test "the first page or explanation after three days' outage is current" {
  with_server(() => {
    id = add_link(sign_up("ann"), "https://kites.example")
    send_sigterm()
    wait(day * 3 + 10s)

    (path, link) = each(("/front", "entries.0.link"), ("/front/{id}", "link"))
    first = first_reply(path)
    expect is_current(first)
    expect first.int_at("{link}.age_minutes") == 4320 and first.int_at("{link}.score") == 625
    expect asked_again(first, path).body == first.body
  })
}

type OutageMinutes = Int where 0 <= it <= 200_000

test "however the server stopped, and for however long, its first reply has the ages of now" (
  minutes: OutageMinutes,
  loses_power: Bool,
) {
  with_server(() => {
    id = add_link(sign_up("ann"), "https://kites.example")
    for round, (path, link) in [
      ("/front", "entries.0.link."),
      ("/front/{id}", "link."),
      ("/links", "links.0."),
      ("/links/{id}", ""),
    ] {
      if loses_power { power_loss() } else { send_sigterm() }
      move_clock(1m * minutes + 5s)
      first = first_reply(path)
      expect first.int_at("{link}age_minutes") == minutes * (round + 1)
      if path.starts_with("/front") { expect is_current(first) }
    }
  })
}

test "a start on a full disk, or with the clock set back, serves the last page that was saved" {
  with_server(() => {
    _ = add_link(sign_up("ann"), "https://kites.example")
    page = anonymous().get("/front")
    send_sigterm()
    if each(true, false) {
      wait(hour)
      set_disk_fault(:full)
    } else {
      move_clock(-1h)
    }

    start([])
    expect anonymous().get("/front").body == page.body
    set_disk_fault(:ok)
  })
}

test "the last page that was saved is served while the disk is full" {
  with_server(() => {
    id = add_link(sign_up("ann"), "https://kites.example")
    set_disk_fault(:full)
    wait(10s)
    page = anonymous().get("/front")
    expect ids_on(page) == [id]
    expect anonymous().get("/front?at={time_of(page) + 5s}").status() == 503
    set_disk_fault(:ok)
  })
}

test "the page is current again as soon as a full disk has room" {
  with_server(() => {
    _ = add_link(sign_up("ann"), "https://kites.example")
    set_disk_fault(:full)
    wait(70s)
    set_disk_fault(:ok)
    wait(5s)
    expect Clock.now() - time_of(anonymous().get("/front")) < 2s
    expect anonymous().get("/front?at={Clock.now() - 3s}").status() == 200
  })
}

type OutageSeconds = Int where 2 <= it <= 300

test "however the disk fails, and for however long, the page is current once it works" (
  seconds: OutageSeconds,
  is_full: Bool,
) {
  with_server(() => {
    set_disk_fault(if is_full { :full } else { :error })
    wait(1s * seconds)
    set_disk_fault(:ok)
    wait(5s)
    expect Clock.now() - time_of(anonymous().get("/front")) < 2s
  })
}
