// Makes up a register, in which a few surnames are very common and most are rare, as in a city.
import random { Rng }
import ./register { Marriage, Partner }

const first_year = 1900
const year_count = 125
const entries_per_page = 2
const pages_per_volume = 400

const given_names = word_list("""
  Ada Amir Anna Ben Carl Chen Clara David Dora Elif Emil Eva Felix Greta Hana Hugo Ida Ivan Jonas
  José Karin Lars Leila Lena Marek Maria Mei Nils Noor Olga Omar Otto Paul Priya Rosa Sam Sofia
  Tomas Vera Zoë
  """)

const common_surnames = word_list("""
  Müller Schmidt Smith Schneider García Nowak Li Martin Meyer Nguyen Schulz Andersen Kowalski Rossi
  O'Brien Yılmaz Cohen Khan Martínez Schmitt Patel Kim Lin Murphy Dubois Weiß Ivanov Okafor Singh
  Sørensen Novák Jansen Tanaka Mueller Quinn Underwood Zhang Evans Fischer Haddad
  """)

// A rare surname is one of each of these.
const openings = word_list("""
  Ab Ad Al Am Arn Bar Bel Berg Bran Cal Car Cor Dal Dor Dun Eck El Eng Fal Fen Fros Gar Gold Gün
  Hal Har Hol Ing Iv Jan Jor Kal Kor Kram Lam Lind Lor Mal Mar Mor Mun Nes Nor Ol Ost Pal Pet Quar
  Ram Ros Sal Schar Schon Stan Tal Thor Ul Val Ver Wal Win Yar Zel
  """)
const middles = word_list("a am an ar e el en er es i in is o ol on or ov u un")
const endings = word_list("""
  bach berg by dal den ez feld ford gren ham hardt ić kin land ley mann mont ni quist rath rick sen
  ski son stein ter ton ville wald wood
  """)

fn word_list(text: Str) -> List<Text> { text.words().map(word => Text(word)) }

// Calls `add` with each marriage, from the earliest. The same seed gives the same register.
pub fn each_marriage<E>(count: Size, seed: Int, add: fn(Marriage) fails E) {
  var rng = random.new(seed)
  for number in 0..count {
    pages_before = number / entries_per_page
    add(Marriage {
      volume: pages_before / pages_per_volume + 1,
      page: pages_before % pages_per_volume + 1,
      year: first_year + number * year_count / count,
      partners: couple(edit rng),
    })
  }
}

fn couple(edit rng: Rng) -> [Partner; 2] {
  var partners = [partner(edit rng), partner(edit rng)]

  // Often one of them takes the other's surname.
  if rng.chance(0.3) {
    taker = rng.below(2)
    partners[taker].former_surnames.push(partners[taker].surname)
    partners[taker].surname = partners[1 - taker].surname
  }

  partners
}

fn partner(edit rng: Rng) -> Partner {
  var former_surnames = List<Text>()
  while rng.chance(0.08) { former_surnames.push(surname(edit rng)) }
  Partner { given_name: pick(edit rng, given_names), surname: surname(edit rng), former_surnames }
}

fn surname(edit rng: Rng) -> Text {
  if rng.chance(0.3) {
    most_common = common_surnames[..rng.below(common_surnames.size) + 1]
    return pick(edit rng, most_common)
  }

  particle = if rng.chance(0.03) { pick(edit rng, ["van ", "van der ", "de ", "Mac"]) } else { "" }
  middle = if rng.chance(0.5) { pick(edit rng, middles) } else { "" }
  "{particle}{pick(edit rng, openings)}{middle}{pick(edit rng, endings)}"
}

fn pick(edit rng: Rng, words: [Text]) -> Text { words[rng.below(words.size)] }
