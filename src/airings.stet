// Finds every play of some artists and albums, in one pass over a timeline.
import ./plays { Play, Subject }

// How many of the first `size` plays count for the subject.
pub spec fn tally(plays: [Play], subject: Subject, size: Int) -> Int {
  if 0 <= size <= plays.size {
    plays[..size].count(play => play.item.counts_for(subject))
  } else {
    0
  }
}

// `airings` has the index of each play that counts for the subject, in order, and nothing else.
pub spec fn are_airings(airings: [Size], plays: [Play], subject: Subject) -> Bool {
  are_airings_before(airings, plays, subject, plays.size)
}

spec fn are_airings_before(airings: [Size], plays: [Play], subject: Subject, size: Int) -> Bool {
  0 <= size <= plays.size
    and airings.size == tally(plays, subject, size)
    and (every rank, at in airings {
      at < size and plays[at].item.counts_for(subject) and tally(plays, subject, at) == rank
    })
    and (every at in 0..size {
      if plays[at].item.counts_for(subject) {
        0 <= tally(plays, subject, at) < airings.size and airings[tally(plays, subject, at)] == at
      }
    })
}

pub fn airings_of(plays: [Play], subjects: [Subject]) -> Map<Subject, List<Size>> {
  claim every subject in subjects { result.has(subject) }
  claim every subject, airings in result { are_airings(airings, plays, subject) }

  var found = Map<Subject, List<Size>>()
  for subject in subjects { found[subject] = [] }
  for at, play in plays {
    :song(song) = play.item else continue
    for done, credited in song.subjects {
      invariant every subject, airings in found {
        if song.subjects[..done].has(subject) {
          are_airings_before(airings, plays, subject, at + 1)
        } else {
          are_airings_before(airings, plays, subject, at)
        }
      }

      // An artist may be credited twice, under two spellings.
      if edit found.get(credited) is some(airings) and airings.last() != at { airings.push(at) }
    }
  }

  found
}
