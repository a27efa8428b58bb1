// How the hamster is taking it.
import ./hamster { Hamster }

pub type Mood =
  | sleepy
  | hopeful
  | greedy
  | smug
  | alarmed
  | affronted
  | straining
  | tickled
  | sneezing

const complaints: [Str; 6] = [
  "Hmph.", "Well, really.", "I meant that.", "Do you mind?", "Nobody saw.", "At my age!",
]

pub fn mood_of(hamster: Hamster) -> Mood {
  match hamster.posture {
    :home(_) => :smug
    _ if hamster.nose.has_just_sneezed() => :sneezing
    _ if hamster.nose.is_winding_up() => :tickled
    :asleep => :sleepy
    :flung(_) => :alarmed
    :stuck(_, _) => :straining
    :afoot if hamster.is_sulking() => :affronted
    :afoot if hamster.is_chewing() => :greedy
    :afoot => if hamster.is_heavy() { :smug } else { :hopeful }
  }
}

pub fn remark_of(hamster: Hamster) -> Str? {
  match mood_of(hamster) {
    :sleepy => "Zzz"
    :affronted => complaints[hamster.landings % complaints.size]
    :straining => "Hnnngh!"
    :tickled => "Ah… ah…"
    :sneezing => "ATCHOO!"
    :hopeful | :greedy | :smug | :alarmed => none
  }
}
