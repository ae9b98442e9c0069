// The public record of links, votes and moderation. Its tables are private, so every change to
// them is made here.
//
// The ledger has its own clock, which follows the machine's but never goes back. Each change to a
// link moves that clock on, and adds the link's new standing to the history at the new time. So
// the history up to any time that the clock has reached is final.
part ledger_groups, ledger_rules, ledger_past, ledger_validity, ledger_effects

import error
import server/saved_state { Tx }
import server/store
import ./access
import ./address { Address }
import ./old_sites
import ./ranking { Candidate }
import ./score
import ./standing { BorrowedAge, Group, Merge, Penalty, SecondChance, Standing }

// A link is as its first submission made it.
pub data Link { address: Address, title: Text, submitted_by: Text, submitted_at: Moment }

pub fn Link.title_with(self, standing: Standing) -> Text { standing.corrected_title else @title }

// The identity that the link would get now. It's not the saved one if tidying has since improved.
fn Link.identity_today(self) -> Text? { address.tidy(@address.url)?.identity }

fn Link.hiding_alias(self) -> Text? { old_sites.hiding_alias(@address.url, @address.site) }

// The indexes are built at each start. Several links may have the same key in `retidied`, if they
// were taken for different pages when they were saved.
data LinkIndexes {
  identity: store.Index<Text>,
  retidied: store.Index<Text>,
  overlong_host_site: store.Index<Text>,
}

LinkIndexes is store.Indexes<Text, Link> {
  fn add_keys(edit self, _id: Text, link: Link) {
    @identity.add_unique(link.address.identity)
    if link.identity_today() is some(today) and today != link.address.identity {
      @retidied.add(today)
    }

    if old_sites.overlong_host_site(link.address.url) is some(site) {
      @overlong_host_site.add(site)
    }
  }
}

data Vote {}

// `starts` has the rows of the history at which a link's age starts. No two are at the same time.
data HistoryIndexes { starts: store.Index<Moment> }

HistoryIndexes is store.Indexes<(Text, Moment), Standing> {
  fn add_keys(edit self, key: (Text, Moment), standing: Standing) {
    if key.1 == standing.aged_from { @starts.add(standing.aged_from) }
  }
}

pub type Ledger {
  pub readonly now: Moment = Moment.epoch(),
  links: store.Table<Text, Link, store.InMemory, LinkIndexes> = store.Table(),
  // By link and member.
  votes: store.Table<(Text, Text), Vote> = store.Table(),
  // By link and time.
  history: store.Table<(Text, Moment), Standing, store.InMemory, HistoryIndexes> = store.Table(),
}

pub Ledger is store.Tables

pub fn Ledger.empty() -> Ledger { Ledger {} }

pub fn Ledger.link(self, id: Str) -> Link? { @links.get(id) }

pub fn Ledger.has_overlong_host(self, site: Str) -> Bool {
  @links.count_by(it => it.overlong_host_site, site) > 0
}

// Ids sort in the order that they were made.
pub fn Ledger.newest_ids(self, cursor: Str, limit: Int) -> store.Page<Text> {
  @links.all().reversed().page<Text>(cursor, limit, (id, _) => id)
}

// Returns none if there was no such link at that time.
pub fn Ledger.standing_at(self, id: Str, at: Moment) -> Standing? {
  claim (result is none) == every time: Moment {
    if time <= at { @history.row((id, time)) is none }
  }

  claim if result is some(standing) {
    any time: Moment {
      @is_latest(id, time, at) and @history.row((id, time)) == some(standing)
    }
  }

  rows = @history.all().under(id).through((id, at)).reversed().limit(1).to_list()
  ((_, time), standing) = try rows.first()
  prove @history.row((id, time)) == some(standing)
  prove @is_latest(id, time, at)
  standing
}

// A link's own standing now. Fails with 404 if there's no such link.
fn Ledger.standing(self, id: Str) -> Standing { error.found(@standing_at(id, @now)) }

// The same, for a link that's known to exist because its group names it.
fn Ledger.known_standing(self, id: Str) -> Standing {
  @standing_at(id, @now) else panic("a group's links are never removed")
}

// Returns none if there was no such link at that time.
pub fn Ledger.candidate(self, id: Str, at: Moment) -> Candidate? {
  claim every link: Candidate { (result == some(link)) == (link.id == id and @had(link, at)) }

  standing = (try @standing_at(id, at)).pooled()
  (site, hiding_alias) = @links.read(id, link => (link.address.site, link.hiding_alias()))
    else panic("a link is never removed")
  Candidate {
    id,
    site,
    hiding_alias,
    score: score.of(standing, at),
    aged_from: standing.aged_from,
    is_buried: standing.is_buried(),
    merged_into: standing.merged_into?.id,
  }
}

// Of the links there were at `at`, returns the newest whose age started before `before`. It leaves
// out duplicates.
pub fn Ledger.newest_candidate(self, at: Moment, before: Moment?) -> Candidate? {
  claim if result is some(link) {
    @had(link, at) and not link.is_duplicate() and is_before(link.aged_from, before)
  }

  claim if @is_valid() {
    every link: Candidate {
      if @had(link, at) and not link.is_duplicate() and is_before(link.aged_from, before) {
        result is some(newest) and (link == newest or link.aged_from < newest.aged_from)
      }
    }
  }

  var end = before
  loop {
    invariant every time: Moment {
      if is_before(time, end) { is_before(time, before) }
    }

    invariant if @is_valid() {
      every link: Candidate {
        if @had(link, at) and not link.is_duplicate() and is_before(link.aged_from, before) {
          is_before(link.aged_from, end)
        }
      }
    }

    (id, started) = try @last_start(at, end)
    var link = @candidate(id, at) else panic("the link had started by then")
    if link.merged_into is some(kept_id) {
      link = @candidate(kept_id, at) else panic("a link is older than a merge into it")
    }

    // A group has several starts, and so has a link that has had a second chance. Only one counts.
    if link.aged_from == started and not link.is_duplicate() { return link }
    end = started
  }
}

fn Ledger.last_start(self, at: Moment, before: Moment?) -> (Text, Moment)? {
  claim if result is some((id, time)) {
    time <= at and is_before(time, before) and @starts_at(id, time)
  }

  claim every id: Text {
    every time: Moment {
      if time <= at and is_before(time, before) and @starts_at(id, time) {
        result is some((_, last)) and time <= last
      }
    }
  }

  @history.all_by(it => it.starts).through(at).before(before).reversed().limit(1).keys().first()
}

// The time to show: the one that was asked for, or else the latest. To ask for one, first call
// `timekeeper.wait_until_final`.
pub fn Ledger.final_time(self, asked: Moment?) -> Moment {
  claim result <= @now and result == (asked else @now)

  at = asked else @now
  if at > @now { panic("a time is only shown once it's final") }
  at
}

pub fn Ledger.catch_up(edit self, tx: Tx) { @now = max(@now, tx.now) }

// The time that a change in `tx` is recorded at.
fn Ledger.next_time(self, tx: Tx) -> Moment {
  time = max(tx.now, @now + 1us)
  if time <= @now { panic("the clock has reached the end of its range") }
  time
}

// Begins a change by adding this standing to the history. Its `votes` are ignored, and the link's
// own are counted afresh, so that no caller can save a wrong count.
fn Ledger.count_and_record(edit self, tx: Tx, id: Str, standing: Standing) {
  @now = @next_time(tx)
  @count_and_record_too(id, standing)
}

// The same for a further link of that change. All are recorded at one time, so that no page shows
// half of a change.
fn Ledger.count_and_record_too(edit self, id: Str, standing: Standing) {
  @history.insert((id, @now), Standing { ..standing, votes: @votes.count_under(id) })
}

// A change to a duplicate has to record its kept link too. Counting a group's voters is slow, so
// that's only done if its votes have changed.
fn Ledger.record_with_kept_link(
  edit self,
  tx: Tx,
  id: Str,
  standing: Standing,
  votes_changed: Bool,
) {
  if standing.merged_into is some(merge) {
    var kept = @known_standing(merge.id)
    if votes_changed { kept = @with_group_recounted(merge.id, kept) }
    @count_and_record(tx, id, standing)
    @count_and_record_too(merge.id, kept)
  } else if votes_changed {
    @count_and_record(tx, id, @with_group_recounted(id, standing))
  } else {
    @count_and_record(tx, id, standing)
  }
}

// A link that was saved with this identity comes first, and then the oldest that has it today.
fn Ledger.id_with(self, identity: Str) -> Text? {
  if @links.find(it => it.identity, identity) is some((id, _)) { return id }
  @links.all_with_key(it => it.retidied, identity).limit(1).keys().first()
}

pub data Submission { address: Address, title: Text, member_name: Text }

// A submission is its member's vote. Returns the link's id, which is `new_id` unless the address
// was already submitted.
pub fn Ledger.submit(edit self, tx: Tx, new_id: Str, submission: Submission) -> Text {
  claim if succeeds { @votes.row((result, tx.user_id)) is not none }

  // It goes to a link with the same identity, and to a new one only if there was none.
  claim if succeeds {
    @links.row(result) is some(link)
      and (link.address.identity == submission.address.identity
        or link.identity_today() == submission.address.identity)
  }

  claim if succeeds {
    every id: Text {
      if (old @links).row(id)?.address.identity == submission.address.identity { result == id }
    }
  }

  // Nor is a page that's already here added again, however its link was tidied when it was saved.
  claim if succeeds {
    every id: Text {
      if (old @links).row(id) is some(link)
          and link.identity_today() == submission.address.identity {
        (old @links).row(result) is not none
      }
    }
  }

  Submission { address, title, member_name } = submission
  if @id_with(address.identity) is some(id) {
    @vote(tx, id)
    return id
  }

  if @standing_at(new_id, @now) is not none { panic("a new id has no history") }
  submitted_at = @next_time(tx)
  @links.insert(new_id, Link { address, title, submitted_by: member_name, submitted_at })
  @votes.put((new_id, tx.user_id), Vote {})
  @count_and_record(tx, new_id, Standing { votes: 1, aged_from: submitted_at })
  new_id
}

// Does nothing if the member has already voted for this link.
pub fn Ledger.vote(edit self, tx: Tx, id: Str) {
  claim fails == ((old self).standing_at(id, old @now) is none)
  claim if succeeds { @votes.row((id, tx.user_id)) is not none }
  claim if (old @votes).row((id, tx.user_id)) is not none { identical(self, old self) }

  standing = @standing(id)
  if @votes.has((id, tx.user_id)) { return }
  @votes.insert((id, tx.user_id), Vote {})
  @record_with_kept_link(tx, id, standing, votes_changed: true)
}

// Removes the member's votes from every link of this one's group. Does nothing if they have none.
pub fn Ledger.withdraw_vote(edit self, tx: Tx, id: Str) {
  claim fails == ((old self).standing_at(id, old @now) is none)
  claim if succeeds { @votes.row((id, tx.user_id)) is none }
  claim if succeeds {
    top = (old self).kept_id(id)
    @votes.row((top, tx.user_id)) is none
      and every other in (old self).known_standing(top).duplicates() {
        @votes.row((other, tx.user_id)) is none
      }
  }

  claim @only_withdrew(old self, tx.user_id)

  kept_id = @kept_id(id)
  kept = @known_standing(kept_id)
  if id != kept_id and not kept.duplicates().has(id) { panic("a kept link lists its duplicates") }
  duplicates = kept.duplicates()
    .filter(duplicate => @votes.has((duplicate, tx.user_id)))
    .map(duplicate => (duplicate, @known_standing(duplicate)))
  if duplicates.is_empty() and not @votes.has((kept_id, tx.user_id)) { return }

  @now = @next_time(tx)
  prove every pair in duplicates { (old self).stood(pair.0, old @now, pair.1) }
  for done, (duplicate, standing) in duplicates {
    invariant @now > old @now and @only_withdrew(old self, tx.user_id)
    invariant every i in 0..done { @votes.row((duplicates[i].0, tx.user_id)) is none }

    spec so_far = self
    @remove_vote(duplicate, tx.user_id, standing)
    proof one_more_withdrawal(old self, so_far, self, duplicate, tx.user_id, standing)
  }

  // The kept link comes last, since its group's votes are counted again as it's recorded.
  spec all_but_kept = self
  @remove_vote(kept_id, tx.user_id, kept)
  proof one_more_withdrawal(old self, all_but_kept, self, kept_id, tx.user_id, kept)
}

fn Ledger.remove_vote(edit self, id: Str, member: Str, standing: Standing) {
  claim @lost_one_vote(old self, id, member, standing)

  @votes.remove((id, member))
  @count_and_record_too(id, @with_group_recounted(id, standing))
}

// Replaces the link's penalty, or lifts it.
pub fn Ledger.set_penalty(edit self, tx: Tx, id: Str, penalty: Penalty?) {
  standing = @standing(id)
  refuse_duplicate(standing)
  if standing.penalty != penalty { @count_and_record(tx, id, Standing { ..standing, penalty }) }
}

pub fn Ledger.grant_second_chance(edit self, tx: Tx, id: Str, moderator_name: Str) {
  standing = @standing(id)
  refuse_duplicate(standing)
  if standing.second_chance is not none or standing.group?.age?.second_chance is not none {
    fail error.conflict("the link has had its second chance", code: "already_granted")
  }

  at = @next_time(tx)
  second_chance = SecondChance { at, by: moderator_name }

  // It's now the only link of its group that has had one, so it goes by its own age.
  group = standing.group.map(group => Group { ..group, age: none })
  @count_and_record(tx, id, Standing { ..standing, aged_from: at, second_chance, group })
}

// Does nothing if the link already has this title. A correction goes in the history, so that past
// pages keep the title that they had.
pub fn Ledger.correct_title(edit self, tx: Tx, id: Str, title: Str) {
  claim fails == ((old self).standing_at(id, old @now) is none)
  claim if succeeds { @has_title(id, title) }
  claim if fails or (old self).has_title(id, title) { identical(self, old self) }
  claim if (old self).has_valid_starts() {
    every other: Text {
      every its_title: Text {
        if other != id and (old self).has_title(other, its_title) { @has_title(other, its_title) }
      }
    }
  }

  standing = @standing(id)
  link = @link(id) else panic("a link is never removed")
  if link.title_with(standing) == title { return }

  corrected = Standing { ..standing, corrected_title: title }
  @record_with_kept_link(tx, id, corrected, votes_changed: false)
}
