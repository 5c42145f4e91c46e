import ./effort { usual_effort }
import ./policy { Limit }
import ./samples { between, order, songs }

const once_an_hour = Limit { per: :artist, max_plays: 1, minutes: 60 }

fn ids_for(context: Context, own: Str, index: Size, catalog: Str) -> Text {
  found = replacements(context, order(own), index, songs(catalog), 3, usual_effort)
  expect found.is_exhaustive
  found.songs.map(song => song.id).join(" ")
}

test "the safe tracks that are nearest in length come first" {
  context = between("b1", "c1", [once_an_hour])
  expect ids_for(context, "a1 a2", 1, "a2 a3 b2 c2 dX e:90 f:55 g:61 i:200") == "g f e"
}

test "a show that's short of local tracks is offered those first" {
  var context = between("", "", [])
  expect ids_for(context, "a b", 0, "c h:90") == "c h"
  context.policy.min_local_percent = 50
  expect ids_for(context, "a b", 0, "c h:90") == "h c"
}

test "a show that overruns is first offered tracks that end it in time" {
  expect ids_for(between("", "", []), "a:200 420", 0, "b:199 c:180 d:100 e:201") == "c d b"
  expect ids_for(between("", "", []), "600 a", 1, "b:1") == ""
}

test "a search that runs out of effort says so" {
  found = replacements(between("", "", []), order("a"), 0, songs("b c"), 2, 60)
  expect found.songs.size == 1 and not found.is_exhaustive
}
