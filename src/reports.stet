// What a presenter is told about their running order. Positions count from 1.
import error
import json { Json }
import ./catalog { Listing, listing_of }
import ./lookup
import ./offenders { Offender, offenders }
import ./plays { Item, Play, Subject, runs_past_news, seconds_left, start_of }
import ./policy { Limit, Percent }
import ./quota { Share, share_of }
import ./schedule { ShowView, view_of }
import ./slots { Slot }
import ./state { State }
import ./tracks { name_key }

pub data Report {
  show: ShowView,
  items: List<ItemView>,
  seconds_left: Int,
  share: Share,
  violations: List<Violation>,
}

pub Report is Json

// Talk has no `track`.
pub data ItemView { position: Int, starts_at: Moment, seconds: Int, track: Listing? }

pub type Rule = past_news | artist_limit | album_limit | explicit_hours | local_share

pub data Violation {
  rule: Rule,
  position: Int?,  // none if it's about the whole show
  message: Text,
  clash: Clash? = none,  // for a repetition limit
}

// `names` are the artists, or the album, with too many plays from `first_play` through `last_play`.
pub data Clash { limit: Limit, names: List<Text>, first_play: PlayView, last_play: PlayView }
pub data PlayView { show_id: Text, position: Int, starts_at: Moment }

pub fn report_on(state: State, show_id: Str) -> Report {
  (context, items) = lookup.order_in_context(state, show_id)
  slot = context.slot
  var views = List<ItemView>(), violations = List<Violation>()
  for index, item in items {
    track = track_of(state, item)
    starts_at = Moment.from_seconds(start_of(slot, items, index))
    views.push(ItemView { position: index + 1, starts_at, seconds: item.seconds(), track })
    if runs_past_news(slot, items, index) { violations.push(overrun(slot, items, index)) }
    if context.is_out_of_hours(items, index) {
      message = "This has explicit lyrics outside the hours for them."
      violations.push(Violation { rule: :explicit_hours, position: index + 1, message })
    }
  }

  for offender in offenders(context, items) {
    track = views[offender.index].track else panic("talk breaks no limit")
    violations.push(repetition(offender, track))
  }

  violations.sort_by(violation => violation.position else panic("it's about an item"))
  (share, percent) = (share_of(items), context.policy.min_local_percent)
  if share.tracks_short(percent) > 0 { violations.push(too_few_local(share, percent)) }

  Report {
    show: view_of(show_id, error.found(state.shows.get(show_id))),
    items: views,
    seconds_left: seconds_left(slot, items),
    share,
    violations,
  }
}

fn track_of(state: State, item: Item) -> Listing? {
  :song(song) = item else return none
  listing_of(song.id, lookup.ordered_track(state, song.id))
}

fn overrun(slot: Slot, items: [Item], index: Size) -> Violation {
  late = -seconds_left(slot, items[..index + 1])
  message = "This ends {late.with_noun("second", "seconds")} after the news begins."
  Violation { rule: :past_news, position: index + 1, message }
}

fn too_few_local(share: Share, percent: Percent) -> Violation {
  message = "Local tracks are {share.local} of {share.tracks}, which is under {percent}%. "
    + "Swap {share.tracks_short(percent)} of the others for local ones."
  Violation { rule: :local_share, position: none, message }
}

fn repetition(offender: Offender, track: Listing) -> Violation {
  limit = offender.limit
  names = offender.subjects.map(subject => name_of(subject, track))
  (rule, source) = match limit.per {
    :artist => (Rule.artist_limit, "by")
    :album => (Rule.album_limit, "from")
  }

  manner = if limit.in_a_row { " in a row" } else { "" }
  message = "Too many tracks{manner} {source} {names.join(" and ")}. "
    + "The limit is {limit.max_plays} in {limit.minutes.with_noun("minute", "minutes")}."
  (first_play, last_play) = (play_view(offender.first), play_view(offender.last))
  clash = Clash { limit, names, first_play, last_play }
  Violation { rule, position: offender.index + 1, message, clash }
}

// The subject's name as this track spells it.
fn name_of(subject: Subject, track: Listing) -> Text {
  name = match subject {
    :artist(key) => track.artists.first_where(artist => name_key(artist) == key)
    :album(_, _) => track.album?.title
  }

  name else panic("a track's subjects come from its artists and its album")
}

fn play_view(play: Play) -> PlayView {
  PlayView {
    show_id: play.show_id.value,
    position: play.index + 1,
    starts_at: Moment.from_seconds(play.start),
  }
}
