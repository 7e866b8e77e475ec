// What canceling a train, or lifting that, does to one journey's rides. Replanning then sees to the
// walks and the attendants.
import ./meeting { Meeting }
import ./train { Train }

// Cancels each ride on this train that it won't finish.
pub fn cut_short(booked: [Meeting], train: Str, run: Train) -> List<Meeting> {
  var meetings = List<Meeting>()
  for ride in 0..booked.size / 2 {
    (on, off) = (booked[2 * ride], booked[2 * ride + 1])
    if on.train != train or run.reaches(off.station) {
      meetings.extend([on, off])
    } else {
      meetings.extend([canceled(on), canceled(off)])
    }
  }

  meetings
}

fn canceled(each: Meeting) -> Meeting {
  Meeting { ..each, is_canceled: true, attendant: none, picked: none }
}

// Restores the canceled rides on this train.
pub fn lifted(booked: [Meeting], train: Str) -> List<Meeting> {
  booked.map(each => if each.train == train { each.restored() } else { each })
}
