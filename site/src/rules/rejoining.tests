// Checks each rejoin against a diary that knows everyone by number, and forgets nothing.
import json
import ./commands { Command }
import ./desk { Desk }
import ./directory { PlaceId }
import ./night { pm }
import ./party { Party }
import ./questions { Question, Reply }
import ./travel { Travel }

// There are few of each, so that two turns are often about the same one.
table Topic | question: Question {
  stairs    | :stairs
  id        | :id
}

table Shelter | place: PlaceId {
  brendan     | :brendan
  annex       | :annex
}

type Response = yes | no | declined

type Turn =
  | split(is_even: Bool)
  | rejoin
  | leave
  | respond(Topic, Response)
  | refuse(Shelter)
  | try_again(Shelter)

// What the page shows about the group that's being helped.
data Shown { replies: List<Reply>, not_for_party: List<PlaceId> }
data Split { people: List<Int>, before: Shown, answered_since: List<Question> = [] }

// The last of `groups` is being helped.
data Diary { groups: List<List<Int>>, splits: List<Split> = [] }

fn shown(desk: Desk) -> Shown {
  notes = desk.arrival?.notes else panic("someone is at the door")
  Shown {
    replies: Question.all.map(asked => notes.replies.to(asked)),
    not_for_party: notes.not_for_party,
  }
}

fn Diary.helped(edit self) -> List<Int> { @groups.pop() else panic("someone is at the door") }

fn Diary.split(edit self, count: Int, before: Shown) {
  people = @helped()
  @splits.push(Split { people, before })
  @groups.push(people[count..])
  @groups.push(people[..count])
}

// Returns what should be shown afterward.
fn Diary.rejoin(edit self, apart: Shown) -> Shown {
  people = (@helped() + @helped()).sorted()
  @groups.push(people)
  replies = apart.replies.map(reply => if reply == :declined { reply } else { :unasked })
  var due = Shown { replies, not_for_party: [] }
  theirs = @splits.last_where(split => split.people == people) else return due
  due.not_for_party = theirs.before.not_for_party
  for i, question in Question.all {
    if not theirs.answered_since.has(question) { due.replies[i] = theirs.before.replies[i] }
  }

  due
}

fn reply_of(question: Question, response: Response) -> Reply {
  match response {
    :yes => :told(question.choices()[0])
    :no => :told(question.choices()[1])
    :declined => :declined
  }
}

fn check_rejoins(turns: [Turn]) {
  now = pm(9)
  var desk = Desk().after([:welcome(Party { adults: 6 })], now)
  var diary = Diary { groups: [[1, 2, 3, 4, 5, 6]] }
  for turn in turns {
    // The page is reloaded before every turn.
    desk = json.try_decode<Desk>(json.encode(desk)) else panic("a save can be read")
    desk.apply(:travel(Travel { mode: :foot }), now)
    before = shown(desk)
    adults = desk.arrival?.party.adults else 0
    match turn {
      :split(is_even) => if adults > 1 {
        count = if is_even { adults / 2 } else { adults - 1 }
        desk.apply(:split(Party { adults: count }, none), now)
        diary.split(count, before)
      }
      :rejoin => if diary.groups.size > 1 {
        desk.apply(:rejoin, now)
        expect shown(desk) == diary.rejoin(before) and desk.arrival?.notes.travel is none
      }
      :leave => if diary.groups.size > 1 {
        desk.apply(:finish, now)
        _ = diary.helped()
      }
      :respond(topic, response) => {
        desk.apply(:reply(topic.question, reply_of(topic.question, response)), now)
        for edit split in diary.splits { split.answered_since.push(topic.question) }
      }
      :refuse(shelter) => desk.apply(:hear(shelter.place, :refused), now)
      :try_again(shelter) => desk.apply(:choose(shelter.place), now) catch :out_of_reach {}
    }
  }

  gone = desk.after(diary.groups.map(_ => Command.finish), now)
  expect not json.encode(gone).contains("replies")
}

test "a rejoin brings back just what those very people had, less any later answer" (
  turns: List<Turn>,
) {
  check_rejoins(turns)
}

test "so it does after two splits, whichever two things happen between them and the rejoins" {
  some_turns: List<Turn> = [
    :split(false), :rejoin, :leave, :respond(:stairs, :yes), :respond(:stairs, :no),
    :respond(:id, :declined), :refuse(:annex), :try_again(:brendan),
  ]
  known: List<Turn> = [:respond(:stairs, :yes), :respond(:id, :no), :refuse(:brendan)]
  for between in some_turns {
    for after in some_turns {
      check_rejoins(
        known + [:split(false), between, :split(true), after, :rejoin, :rejoin, :rejoin]
      )
    }
  }
}
