// Tests which names count as one person's.
import random
import ./plans { make_plan }
import ./samples { exam_with_staff }

fn share_a_key(name: Str, other: Str) -> Bool { keys_of(name).any(key => keys_of(other).has(key)) }

test share_a_key {
  "Strauß", "STRAUSS"  => true
  "Yıldız", "YILDIZ"   => true
  "İpek", "ipek"       => true
  "Ian", "ian"         => true
  "Zoë", "ZOE\u{308}"  => true
  "Zoë", "Zoe"         => false
  "Akın", "Akin"       => false
  "İpek", "Ipek"       => false
  "Jo Ann", "Joann"    => false
  "Ann Lee", "Ann-Lee" => false
  "Ann Lee", "A. Lee"  => false
}

// Each row has the ways to type one letter. No two rows make the same name.
const letters: List<List<Text>> = [
  ["a", "A"],
  ["e", "E"],
  ["ë", "Ë", "e\u{308}", "E\u{308}", "e\u{200d}\u{308}"],
  ["ệ", "Ệ", "e\u{323}\u{302}", "E\u{302}\u{323}", "ê\u{323}", "e\u{302}\u{34f}\u{323}"],
  ["ß", "ẞ", "ss", "SS"],
  ["σ", "ς", "Σ"],
  ["ж", "Ж"],
  ["김", "\u{1100}\u{1175}\u{11b7}"],
  ["李"],
  ["."],
  ["-"],
]

const spaces: List<Text> = [" ", "\t", "\n", "\u{a0}", "\u{2009}", "\u{202f}", "\u{3000}"]

const invisible_marks: List<Text> = [
  "\u{ad}",
  "\u{200b}",
  "\u{200e}",
  "\u{202c}",
  "\u{2060}",
  "\u{fe0f}",
  "\u{feff}",
  "\u{fff9}",
]

fn one_of(choices: [Text], edit rng: random.Rng) -> Text { choices[rng.below(choices.size)] }

fn a_few_of(choices: [Text], edit rng: random.Rng) -> Text {
  var text = ""
  while rng.chance(0.3) { text.add(one_of(choices, edit rng)) }
  text
}

// A person's name is one or two words, each a list of positions in `letters`.
fn draw_person(edit rng: random.Rng) -> List<List<Int>> {
  List.filled_by(1 + rng.below(2), _ => {
    List.filled_by(1 + rng.below(2), _ => rng.below(letters.size))
  })
}

fn type_name(person: [List<Int>], edit rng: random.Rng) -> Text {
  padding = spaces + invisible_marks
  var name = a_few_of(padding, edit rng)
  for index, word in person {
    if index > 0 { name.add(one_of(spaces, edit rng)) }
    for letter in word {
      name.add(a_few_of(invisible_marks, edit rng))
      name.add(one_of(letters[letter], edit rng))
    }

    name.add(a_few_of(padding, edit rng))
  }

  name
}

test "an exam gets a plan exactly when nobody is listed twice, however their names are typed" {
  for seed in 0..3000 {
    var rng = random.new(seed)
    people = List.filled_by(6, _ => draw_person(edit rng))
    var exam = exam_with_staff([]), person_named = Map<Text, List<List<Int>>>()
    for _ in 0..2 + rng.below(4) {
      person = people[rng.below(people.size)]
      name = type_name(person, edit rng)
      exam.spare_minutes[name] = rng.below(20)
      person_named[name] = person
    }

    is_refused = {
      _ = make_plan(exam)
      false
    } catch _ {
      true
    }

    expect is_refused == (Set.of(person_named.values()).size < person_named.size)
  }
}
