// What a presenter is told about their running order. Positions count from 1.
import error
import json { Json }
import ./catalog { Listing, listing_of }
import ./context { Context }
import ./flags { flags_breaches, flags_share, flags_timing, is_about, is_flagged }
import ./lookup
import ./names { name_key }
import ./offenders { Offender, offenders }
import ./plays { Item, Play, Song, Subject, runs_past_news, seconds_left, start_of }
import ./policy { Limit, Percent }
import ./quota { Share, share_of }
import ./schedule { ShowView, view_of }
import ./slots { Slot }
import ./state { State }

pub data Report {
  show: ShowView,
  items: List<ItemView>,
  seconds_left: Int,
  share: Share,
  violations: List<Violation>,
}

pub Report is Json

// Talk has no `track`.
pub data ItemView { position: Int, starts_at: Moment, seconds: Int, track: Listing? }

pub type Rule = past_news | artist_limit | album_limit | explicit_hours | local_share

pub data Violation {
  rule: Rule,
  position: Int?,  // none if it's about the whole show
  message: Text,
  clash: Clash? = none,  // for a repetition limit
}

// `names` are the artists, or the album, with too many plays from `first_play` through `last_play`.
pub data Clash { limit: Limit, names: List<Text>, first_play: PlayView, last_play: PlayView }
pub data PlayView { show_id: Text, position: Int, starts_at: Moment }

pub fn report_on(state: State, show_id: Str) -> Report {
  claim succeeds == (state.shows.row(show_id) is not none and state.policy is not none)
  claim if succeeds and lookup.order_in_context(state, show_id) returns (context, items) {
    result.seconds_left == seconds_left(context.slot, items)
      and flags_timing(result.violations, context, items)
      and flags_share(result.violations, items, context.policy.min_local_percent)
  }

  claim if succeeds
      and lookup.order_in_context(state, show_id) returns (context, items)
      and context.timeline(items) returns timeline {
    flags_breaches(
      result.violations, timeline.plays, context.policy.limits, context.earlier.size, items.size,
    )
  }

  (context, items) = lookup.order_in_context(state, show_id)
  views = List.filled_by(items.size, index => ItemView {
    position: index + 1,
    starts_at: Moment.from_seconds(start_of(context.slot, items, index)),
    seconds: items[index].seconds(),
    track: track_of(state, items[index]),
  })

  Report {
    show: view_of(show_id, error.found(state.shows.get(show_id))),
    violations: violations_of(context, items, views),
    items: views,
    seconds_left: seconds_left(context.slot, items),
    share: share_of(items),
  }
}

// They're in the order of the items, and one about the whole show comes last.
fn violations_of(context: Context, items: [Item], views: [ItemView]) -> List<Violation> {
  claim flags_timing(result, context, items)
  claim flags_share(result, items, context.policy.min_local_percent)
  claim if context.timeline(items) returns timeline {
    flags_breaches(result, timeline.plays, context.policy.limits, context.earlier.size, items.size)
  }

  // There can be thousands of violations, and a name's key is too slow to work out again for each.
  claim name_key never called

  var violations = timing_violations(context, items) + repetitions(context, items, views)
  violations.sort_by(violation => violation.position else panic("it's about an item"))
  (share, percent) = (share_of(items), context.policy.min_local_percent)
  if share.tracks_short(percent) > 0 { violations.push(too_few_local(share, percent)) }
  violations
}

fn timing_violations(context: Context, items: [Item]) -> List<Violation> {
  claim flags_timing(result, context, items)
  claim every violation in result { violation.rule is :past_news | :explicit_hours }

  var violations = List<Violation>()
  for index in 0..items.size {
    invariant every violation in violations {
      violation.rule is :past_news | :explicit_hours
        and violation.position is some(position)
        and position <= index
    }

    invariant every done in 0..index {
      is_flagged(violations, :past_news, done) == runs_past_news(context.slot, items, done)
        and is_flagged(violations, :explicit_hours, done) == context.is_out_of_hours(items, done)
    }

    if runs_past_news(context.slot, items, index) {
      violations.push(overrun(context.slot, items, index))
    }

    if context.is_out_of_hours(items, index) {
      message = "This has explicit lyrics outside the hours for them."
      violations.push(Violation { rule: :explicit_hours, position: index + 1, message })
    }
  }

  violations
}

fn repetitions(context: Context, items: [Item], views: [ItemView]) -> List<Violation> {
  claim if context.timeline(items) returns timeline {
    flags_breaches(result, timeline.plays, context.policy.limits, context.earlier.size, items.size)
  }

  claim every violation in result { violation.rule is :artist_limit | :album_limit }

  offenders(context, items).map(offender => {
    :song(song) = items[offender.index] else panic("talk breaks no limit")
    repetition(offender, song, views[offender.index].track else panic("a song has a track"))
  })
}

fn track_of(state: State, item: Item) -> Listing? {
  :song(song) = item else return none
  listing_of(song.id, lookup.ordered_track(state, song.id))
}

fn overrun(slot: Slot, items: [Item], index: Size) -> Violation {
  late = -seconds_left(slot, items[..index + 1])
  message = "This ends {late.with_noun("second", "seconds")} after the news begins."
  Violation { rule: :past_news, position: index + 1, message }
}

fn too_few_local(share: Share, percent: Percent) -> Violation {
  message = "Local tracks are {share.local} of {share.tracks}, which is under {percent}%. "
    + "Swap {share.tracks_short(percent)} of the others for local ones."
  Violation { rule: :local_share, position: none, message }
}

fn repetition(offender: Offender, song: Song, track: Listing) -> Violation {
  claim is_about(result, offender.limit) and result.position == offender.index + 1

  limit = offender.limit
  names = offender.subjects.map(subject => name_of(subject, song, track))
  (rule, source) = match limit.per {
    :artist => (Rule.artist_limit, "by")
    :album => (Rule.album_limit, "from")
  }

  manner = if limit.in_a_row { " in a row" } else { "" }
  message = "Too many tracks{manner} {source} {names.join(" and ")}. "
    + "The limit is {limit.max_plays} in {limit.minutes.with_noun("minute", "minutes")}."
  (first_play, last_play) = (play_view(offender.first), play_view(offender.last))
  clash = Clash { limit, names, first_play, last_play }
  Violation { rule, position: offender.index + 1, message, clash }
}

// The subject's name as this track spells it.
fn name_of(subject: Subject, song: Song, track: Listing) -> Text {
  name = match subject {
    :artist(_) => song.subjects.find(subject).map(credit => track.artists[credit])
    :album(_, _) => track.album?.title
  }

  name else panic("a track's subjects come from its artists and its album")
}

fn play_view(play: Play) -> PlayView {
  PlayView {
    show_id: play.show_id.value,
    position: play.index + 1,
    starts_at: Moment.from_seconds(play.start),
  }
}
