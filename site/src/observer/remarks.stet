// What the observer has to say, and when it's true.
import ../gait { Pose, breath_in_ticks, bus_height }
import ../rules/convoy { bus_length, is_four_squares_apart, is_nose_to_tail }
import ../rules/creature { Creature }
import ../rules/day { Day }

// If several are true at once, the earliest is written first.
pub type Remark =
  | frightened
  | neat
  | sighing
  | apart
  | clambering
  | latecomer
  | grazing
  | nudging
  | steady
  | rippling

// What a reader who looks up from this remark should find in the field.
pub spec fn Remark.is_borne_out(self, animal: Creature, poses: [Pose]) -> Bool {
  (buses, stops) = (animal.route.convoy, animal.route.stops)
  match self {
    :frightened => animal.fright.bus is not none and animal.fright.is_in_first_half_second()
    :neat => is_four_squares_apart(buses)
    :sighing => animal.activity is :resting(_)
    :apart => animal.activity is :resting(_) and not is_nose_to_tail(buses)
    :clambering => poses.first() is some(leader) and leader.climb > 0.0
    :latecomer => any stop in stops { stop.waiting.size == 1 and buses.noses[1..].has(stop.place) }
    :grazing => animal.activity is not :spreading(_)
      and any stop in stops { stop.waiting.size > 0 and stop.place == buses.noses[0] }
    :nudging => buses.noses[1] + bus_length == buses.noses[0]
    :steady => animal.activity is :following | :circling(_)
      and every stop in stops { stop.waiting.size == 0 }
    :rippling => animal.pace > 0 and is_nose_to_tail(buses)
  }
}

pub fn Remark.is_true(self, animal: Creature, poses: [Pose]) -> Bool {
  claim if result { @is_borne_out(animal, poses) }

  route = animal.route
  buses = route.convoy
  is_walking = animal.activity is :following | :circling(_) and animal.pace > 0
  is_spreading = animal.activity is :spreading(_)
  is_uneven = not buses.is_neat() and not buses.is_together()

  // A mere lull between two passengers would be over before the pen had reached the paper.
  is_deserted = route.stops.all(stop => stop.is_empty()) and not animal.expects_passengers()
  match self {
    :frightened => animal.fright.standing() is not none
    :neat => buses.is_neat()
    :sighing => animal.ticks_resting() > breath_in_ticks
    :apart => animal.ticks_resting() > breath_in_ticks and not buses.is_together()
    :clambering => poses[0].climb > bus_height / 2.0
    :latecomer => route.is_any_grazing() and not route.is_grazing(0)
    :grazing => route.is_grazing(0)
      and not buses.is_together()
      and not is_spreading
      and not animal.is_frozen()
    :nudging => buses.gap(1) == 0 and is_uneven
    :steady => is_walking and is_uneven and is_deserted
    :rippling => is_walking and buses.is_together()
  }
}

// Each trial takes the next way of putting it. A remark on a fright has to be told whose it was.
pub fn Remark.wording(self, trial: Int, frightened: Int? = none) -> Text {
  choices = @wordings(frightened)
  choices[(trial - 1) % choices.size]
}

fn Remark.wordings(self, frightened: Int?) -> List<Text> {
  match self {
    :frightened => {
      bus = frightened else panic("no bus took fright")
      ["No. {bus + 1} took fright. I must not crowd them."]
    }
    :neat => [
      "Released at neat intervals.",
      "Spaced them out again, with a ruler.",
      "Spaced out. No. 4 gave me a look.",
      "Separated them. Apologized.",
      "Spaced out once more. I dislike this part.",
    ]
    :sighing => [
      "It has curled round the sign. Every door open. One long sigh.",
      "Asleep. Smells of warm seats and rain.",
      "It sighed. I find that I did too.",
      "Dozing. I am writing more quietly.",
    ]
    :apart => [
      "Rest does not close the gaps. Only feeding does.",
      "Even asleep, it leaves the gaps as they were.",
    ]
    :clambering => ["It met itself, and climbed over.", "Trod on itself. Both ends apologized."]
    :latecomer => [
      "Those behind find only latecomers.",
      "One passenger left over, and gladly taken.",
    ]
    :grazing => [
      "No. 1 stops to graze. The rest gain on it.",
      "Diet: commuters, taken whole. They seem pleased.",
      "No. 1 cannot pass anyone by. It is a kindness, really.",
    ]
    :nudging => [
      "No. 2 has nudged No. 1. Neither minds.",
      "First contact. A very small bump.",
      "No. 2 is there already. Of course it is.",
    ]
    :steady => [
      "Nobody was waiting. The gaps held.",
      "That was an empty stretch. Not an inch was gained.",
    ]
    :rippling => [
      "It ripples. Mirrors out, like feelers.",
      "Gait: that of a contented caterpillar.",
      "I believe it is purring. It may be the diesel.",
    ]
  }
}

pub fn finding(trial: Int, day: Day) -> Text {
  if day == :sunday {
    "Trial {in_words(trial)}. Nobody came. They have not found each other."
  } else {
    "Trial {in_words(trial)}. They have found each other."
  }
}

fn in_words(number: Int) -> Text {
  words = [
    "one", "two", "three", "four", "five", "six", "seven", "eight", "nine", "ten", "eleven",
    "twelve",
  ]
  words.get(number - 1) else "{number}"
}

const growing_fond: List<Text> = [
  "Probably chance. Click, and try again.",
  "Not chance, then.",
  "Nothing pulls them together. I have checked. They just stop for people.",
  "No. 6 gets only the scraps. It comes for the company.",
  "One must not get attached.",
  "Caught myself hoping they would.",
  "The Timetable Office wants a cure. I have mislaid their letter.",
  "Brought it half my sandwich.",
  "I have named her Mabel.",
]

const fond: List<Text> = [
  "Conclusion: some things are not late. They are together.",
  "The grant ran out on Tuesday. Still here.",
  "Well done, Mabel.",
  "I never tire of it.",
]

const wistful: List<Text> = [
  "So it was the people, all along.",
  "Perfectly on time, and nobody to see it.",
  "No. 1 kept looking in its mirrors.",
  "I had hoped to be wrong.",
]

pub fn sunday_afterthought(trial: Int) -> Text { wistful[(trial - 1) % wistful.size] }

// What's added when they have found each other, given how many times they had done so before.
pub fn afterthought(earlier: Int) -> Text {
  growing_fond.get(earlier) else fond[(earlier - growing_fond.size) % fond.size]
}

// The words that have replaced "Specimen" in the heading, as the observer grows fonder.
pub fn endearments(fondness: Int) -> List<Text> {
  all: List<(Int, Text)> = [(2, "Creature"), (4, "Colleague"), (6, "Friend"), (9, "Mabel")]
  all.filter(((needed, _)) => fondness >= needed).map(((_, word)) => word)
}
