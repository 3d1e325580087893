// What the server saves, and the rules that it follows. Rows are held in memory, and each change is
// synced to a log on disk before the reply is sent.
import calls
import time { Date }
import tzdata
import server/members
import server/saved_state
import server/store
import ../share/tags
import ../share/typed_text { name_key }
import ./model/entry { Entry, Event }
import ./model/item { Item }
import ./model/repair { Repair }
import ./model/season { SavedSeason, Season, SeasonEntry, SeasonEvent }
import ./roles { Role }
import ./rules/item_rules
import ./rules/logbook_rules
import ./rules/move_rules
import ./rules/name_rules
import ./rules/repair_rules
import ./rules/season_rules
import ./rules/time_zone_rules
import ./uniqueness { another_has }

// A form shows the message that follows each `where`.
pub type UserName = Text
  where not it.is_blank() and it.char_count() <= 100, "Enter a name of up to 100 characters."

pub data NameIndexes { name: store.Index<Text> }

pub NameIndexes is store.Indexes<Text, UserName> {
  // Old accounts may share a key, so it's `rules` that keeps new names unique.
  fn add_keys(edit self, _id: Text, name: UserName) { @name.add(name_key(name)) }
}

pub data ItemIndexes { tag: store.Index<Text>, stage: store.Index<Text> }

pub ItemIndexes is store.Indexes<Text, Item> {
  fn add_keys(edit self, _id: Text, item: Item) {
    // Old items may share a key, so it's `rules` that keeps new tags unique.
    @tag.add(tags.key_of(item.details.tag))
    @stage.add(item.stage().name)
  }
}

pub data EntryIndexes {
  item: store.Index<Text>,
  counted: store.Index<(Text, Date)>,  // by author and day
  moved_to: store.Index<Text>,
}

pub EntryIndexes is store.Indexes<Text, Entry> {
  fn add_keys(edit self, _id: Text, entry: Entry) {
    @item.add(entry.item_id)
    if entry.event.is_counted() { @counted.add((entry.author_id, entry.date)) }
    if entry.event is :moved(_, to_id) { @moved_to.add(to_id) }
  }
}

pub data SeasonIndexes { name: store.Index<Text> }

pub SeasonIndexes is store.Indexes<Text, SavedSeason> {
  fn add_keys(edit self, _id: Text, season: SavedSeason) {
    @name.add(name_key(season.details.name))
  }
}

pub data SeasonEntryIndexes { season: store.Index<Text> }

pub SeasonEntryIndexes is store.Indexes<Text, SeasonEntry> {
  fn add_keys(edit self, _id: Text, entry: SeasonEntry) { @season.add(entry.season_id) }
}

// Everyone who can sign in may see all of these rows. Email addresses are kept apart, by the store.
pub type State {
  // By user id. Show these to others, and not email addresses.
  pub names: store.Table<Text, UserName, store.InMemory, NameIndexes> = store.Table(),
  pub items: store.Table<Text, Item, store.InMemory, ItemIndexes> = store.Table(),  // by id
  pub logbook: store.Table<Text, Entry, store.InMemory, EntryIndexes> = store.Table(),
  pub time_zone: Text = "UTC",  // the workshop's, by its IANA name
  // by id
  pub seasons: store.Table<Text, SavedSeason, store.InMemory, SeasonIndexes> = store.Table(),
  pub season_logbook: store.Table<Text, SeasonEntry, store.InMemory, SeasonEntryIndexes> =
    store.Table(),
}

pub State is store.Tables

// An old name that's left alone is kept, whatever it matches.
pub fn State.set_name(edit self, user_id: Str, name: UserName) {
  if @names.get(user_id) == name { return }
  if @is_name_taken(user_id, name) { fail calls.invalid("Someone else already has that name.") }

  @names.put(user_id, name)
}

pub fn State.is_name_taken(self, user_id: Str, name: Str) -> Bool {
  another_has(@names, it => it.name, name_key(name), user_id, own => name_key(own))
}

const daily_limit = 500

// Every change to an item goes through here, so that each has a new revision and a logbook entry,
// and is held to its author's daily limit.
pub fn State.save_item(edit self, edit tx: saved_state.Tx, id: Str, item: Item, event: Event) {
  today = @today(tx.now)
  if event.is_counted() and @changes_made(tx.user_id, today) >= daily_limit {
    fail calls.forbidden(
      "That would take you over the limit of {daily_limit} changes a day. Try again tomorrow."
    )
  }

  entry = Entry { item_id: id, author_id: tx.user_id, date: today, event }
  @logbook.insert(tx.new_id(), entry)
  @items.put(id, Item { ..item, revision: item.revision +% 1 })
}

pub fn State.changes_made(self, user_id: Text, day: Date) -> Int {
  @logbook.count_by(it => it.counted, (user_id, day))
}

// Every change to a season has to call this.
pub fn State.log_season(
  edit self,
  edit tx: saved_state.Tx,
  id: Str,
  season: Season,
  event: SeasonEvent,
) {
  entry = SeasonEntry { season_id: id, author_id: tx.user_id, date: @today(tx.now), event, season }
  @season_logbook.insert(tx.new_id(), entry)
}

pub spec fn State.has_separate_seasons(self) -> Bool {
  every id: Text {
    every other_id: Text {
      if id != other_id
          and @seasons.row(id) is some(one)
          and @seasons.row(other_id) is some(other) {
        one.details.last_day.day_number() < other.details.first_day.day_number()
          or other.details.last_day.day_number() < one.details.first_day.day_number()
      }
    }
  }
}

// Data from before there were seasons has none either.
pub proof fn new_state_has_separate_seasons() { claim State {}.has_separate_seasons() }

pub spec fn State.latest_repair(self, id: Str) -> Repair? { @items.row(id)?.repairs.last() }

pub fn State.today(self, now: Moment) -> Date {
  claim result == local_date(@time_zone, now)

  date_in(@time_zone, now)
}

// The rules' proofs only need each call to give the same day, and would get lost in the zone's
// data.
spec fn local_date(zone_name: Str, now: Moment) -> Date {
  opaque

  date_in(zone_name, now)
}

fn date_in(zone_name: Str, now: Moment) -> Date {
  tzdata.load(zone_name)?.to_local(now).date else panic("only a known time zone is saved")
}

pub const database = saved_state.Database<State>.new()

// Users sign in with an email address that they've shown is theirs. Their session is in a cookie.
pub const store_options: saved_state.Options = saved_state.Options {
  members: members.Options {
    token_transport: :cookie,
    names: :confirmed_emails,
    // So that a coordinator who leaves can be removed by another.
    top_role: Role.coordinator.rank(),
  },
}

pub State is saved_state.Stored {
  keeps_members = true
  keeps_jobs = true
  staff_role = Role.coordinator.rank()  // The lowest rank for an export that takes `Staff`.

  // This runs after every change, whichever mutation, job or sign-up made it. If a rule is broken,
  // nothing is saved. The longer tests are in rules/, and compare the rows before the change with
  // those after it. None calls access.stet, so that a slip there can't get past them too.
  //
  // This has to be one function. Only here is a `proved require` proved of each change that the
  // program makes. In a helper it would have to hold for any two states.
  fn rules(before: State, after: State, edit tx: saved_state.Tx) {
    // A new table won't compile until it's listed here. Give it a rule, or write `name: _`.
    State { names, items: _, logbook, time_zone, seasons: _, season_logbook: _ } = after
    is_coordinator = tx.role >= Role.coordinator.rank()
    today = before.today(tx.now)

    // ---- People's names ----

    only_own_name = names.all_changes(before.names, (member_id, _, _) => member_id == tx.user_id)
    kept_names = tx.keeps_rule(
      "only a coordinator can set someone else's name",
      only_own_name or is_coordinator,
    )
    proved require kept_names

    kept_unique_names = tx.keeps_rule(
      "a new or changed name matches no other account's",
      names.all_new_values(
        before.names,
        name => Text(name),
        name => names.count_by(it => it.name, name_key(name)) == 1,
      ),
    )
    proved require kept_unique_names

    kept_recipient_names = tx.keeps_rule(
      "once a repair has been moved to someone, nobody else gives them a different name",
      name_rules.protects_recipients_from_renaming(before, after, tx),
    )
    proved require kept_recipient_names

    // ---- The time zone ----

    kept_time_zone = tx.keeps_rule(
      "only a coordinator sets the time zone",
      time_zone == before.time_zone or is_coordinator,
    )
    proved require kept_time_zone

    kept_past_days = tx.keeps_rule(
      "a change of time zone doesn't turn the date back once an item is booked in",
      time_zone_rules.keeps_past_days_over(before, after, tx, today),
    )
    proved require kept_past_days

    // ---- Who may do what to a repair ----

    kept_own_work = tx.keeps_rule(
      "only its repairer logs, rewords or removes a repair, and not once it's inspected",
      repair_rules.logs_only_own_work(before, after, tx),
    )
    proved require kept_own_work

    kept_fair_judging = tx.keeps_rule(
      "only a checker inspects a repair or records its return, and never their own",
      repair_rules.is_judged_by_another_checker(before, after, tx),
    )
    proved require kept_fair_judging

    kept_inspections = tx.keeps_rule(
      "an inspection is in its checker's name, and dated the day it's recorded",
      repair_rules.signs_and_dates_inspections(before, after, tx, today),
    )
    proved require kept_inspections

    kept_returns = tx.keeps_rule(
      "a return is in its checker's name, and dated between the inspection and today",
      repair_rules.signs_and_dates_returns(before, after, tx, today),
    )
    proved require kept_returns

    // ---- What can no longer change in a repair ----

    kept_secure_grades = tx.keeps_rule(
      "a secure repair isn't regraded or removed",
      repair_rules.keeps_secure_grades(before, after, today),
    )
    proved require kept_secure_grades

    kept_secure_points = tx.keeps_rule(
      "a secure repair's points stay the same, including any that it took from an offer",
      repair_rules.keeps_secure_points(before, after, today),
    )
    proved require kept_secure_points

    kept_earlier_repairs = tx.keeps_rule(
      "a repair doesn't change once another has followed it",
      repair_rules.keeps_earlier_repairs(before, after),
    )
    proved require kept_earlier_repairs

    kept_same_day_undoing = tx.keeps_rule(
      "an inspection is only undone on the day it was made",
      repair_rules.undoes_inspections_that_day(before, after, today),
    )
    proved require kept_same_day_undoing

    kept_verdicts = tx.keeps_rule(
      "an inspection only changes its grade, and only while the points are provisional",
      repair_rules.only_regrades_provisional_points(before, after, today),
    )
    proved require kept_verdicts

    // ---- Moves ----

    kept_open_moves = tx.keeps_rule(
      "only a checker moves a repair, and only while it's awaiting inspection or provisional",
      move_rules.moves_only_open_repairs(before, after, tx, today),
    )
    proved require kept_open_moves

    kept_judges_apart = tx.keeps_rule(
      "a repair isn't moved to a checker who has judged it",
      move_rules.moves_nothing_to_its_judge(before, after),
    )
    proved require kept_judges_apart

    kept_moves_apart = tx.keeps_rule(
      "a move changes who did one repair, and nothing else",
      move_rules.moves_change_nothing_else(before, after),
    )
    proved require kept_moves_apart

    kept_move_logging = tx.keeps_rule(
      "each move adds an entry that says from whom and to whom",
      move_rules.logs_each_move(before, after),
    )
    proved require kept_move_logging

    kept_moved_names = tx.keeps_rule(
      "whoever a repair is moved to has a name, and always will",
      move_rules.keeps_names_in_moves(before, after),
    )
    proved require kept_moved_names

    // ---- Items ----

    kept_tags = tx.keeps_rule(
      "once a repair has passed, only a checker who didn't do the latest one changes the tag",
      item_rules.keeps_points_with_their_tag(before, after, tx),
    )
    proved require kept_tags

    kept_unique_tags = tx.keeps_rule(
      "a new or changed tag has a letter or digit, and matches no other item's",
      item_rules.gives_out_only_free_tags(before, after),
    )
    proved require kept_unique_tags

    kept_retirements = tx.keeps_rule(
      "only a checker retires an item or brings it back, and only one that needs repair is retired",
      item_rules.retires_only_broken_items(before, after, tx),
    )
    proved require kept_retirements

    kept_revisions = tx.keeps_rule(
      "each change to an item gives it another revision",
      item_rules.revises_each_change(before, after),
    )
    proved require kept_revisions

    // ---- The logbook and the daily limit ----

    kept_logbook = tx.keeps_rule(
      "the logbook is never changed",
      logbook.all_old_rows(before.logbook, _ => false),
    )
    proved require kept_logbook

    kept_logging = tx.keeps_rule(
      "each change to an item adds an entry to its logbook",
      logbook_rules.logs_each_change(before, after),
    )
    proved require kept_logging

    kept_corrections = tx.keeps_rule(
      "undoing an inspection or a return, or changing a tag, adds an entry that says so",
      logbook_rules.logs_undoing_and_retagging(before, after),
    )
    proved require kept_corrections

    kept_entries = tx.keeps_rule(
      "a logbook entry is in its author's name, and dated today",
      logbook_rules.signs_and_dates_entries(before, after, tx, today),
    )
    proved require kept_entries

    kept_daily_limit = tx.keeps_rule(
      "nobody makes more than 500 counted changes in a day",
      logbook_rules.keeps_to_daily_limit(before, after),
    )
    proved require kept_daily_limit

    // ---- Seasons ----

    kept_season_roles = tx.keeps_rule(
      "only a coordinator changes a season",
      is_coordinator or season_rules.leaves_seasons_alone(before, after),
    )
    proved require kept_season_roles

    kept_seasons_from_items = tx.keeps_rule(
      "a change to a season changes no item",
      season_rules.keeps_seasons_from_items(before, after),
    )
    proved require kept_seasons_from_items

    kept_results = tx.keeps_rule(
      "a declared season is never changed or removed",
      after.seasons.all_old_rows(before.seasons, season => season.declaration is none),
    )
    proved require kept_results

    kept_declarations = tx.keeps_rule(
      "a declaration is in its author's name, dated today and over thirty days after the last day",
      season_rules.declares_only_when_ready(before, after, tx, today),
    )
    proved require kept_declarations

    kept_seasons_apart =
      tx.keeps_rule("no two seasons share a day", season_rules.keeps_seasons_apart(before, after))
    proved require kept_seasons_apart
    if not tx.skips_proof {
      proved require if before.has_separate_seasons() { after.has_separate_seasons() }
    }

    kept_season_names = tx.keeps_rule(
      "a season's name matches no other season's",
      season_rules.gives_out_only_free_names(before, after),
    )
    proved require kept_season_names

    kept_season_logging = tx.keeps_rule(
      "each change to a season adds an entry with its name and dates",
      season_rules.logs_each_change(before, after),
    )
    proved require kept_season_logging

    kept_season_entries = tx.keeps_rule(
      "a season's entry is in its author's name, dated today and never changed",
      season_rules.only_adds_signed_entries(before, after, tx, today),
    )
    proved require kept_season_entries
  }
}
