// An evening's puzzle. It starts from one hidden phrase, and gives each herder a taste that this
// phrase meets, so there's always a call that pleases everyone.
import random { Rng }
import ./composer { compose }
import ./horn { Harmonic, Phrase }
import ./taste { Taste }

pub const summer_evenings = 100

pub type EveningNumber = Int where 1 <= it <= summer_evenings

// The herders' pastures, nearest first.
pub table Alp | herder: Str | peak: Str   | meters: Int | chord_note: Harmonic {
  vreni       | "Vreni"     | "Gemsstock" | 250         | 5
  ueli        | "Ueli"      | "Rothorn"   | 750         | 6
  ladina      | "Ladina"    | "Piz Alv"   | 1250        | 8
  sepp        | "Sepp"      | "Wildgrat"  | 1750        | 10
  odile       | "Odile"     | "Dent d’Or" | 2250        | 12
}

pub data Herder { key alp: Alp, taste: Taste }

pub type Evening {
  pub readonly number: EveningNumber,
  pub readonly hidden: Phrase,
  pub readonly herders: List<Herder>,
}
  // The tastes can all be met together.
  claim every herder in @herders { herder.taste.is_met_by(@hidden) }
  // No two herders listen for the same feature.
  claim every later in 0..@herders.size {
    every earlier in 0..later {
      @herders[earlier].taste.feature != @herders[later].taste.feature
    }
  }
  claim 3 <= @herders.size <= 5
  // Each has an alp of their own.
  claim every place in 0..@herders.size { @herders[place].alp == Alp.all[place] }

// The number is the seed, so an evening is the same for everyone who plays it.
pub fn Evening.new(number: EveningNumber) -> Evening {
  claim result.number == number
  claim result.herders.size == if number == 1 { 3 } else if number == 2 { 4 } else { 5 }

  company = min(number + 2, Alp.all.size)
  var rng = random.new(number)
  loop {
    hidden = compose(edit rng)
    herders = gather(hidden, tastes_for(edit rng, number), company)
    if herders.size == company { return Evening { number, hidden, herders } }
  }
}

fn tastes_for(edit rng: Rng, number: EveningNumber) -> List<Taste> {
  var tastes = Taste.all.filter(liking => liking.first_evening <= number)
  rng.shuffle(edit tastes)
  tastes
}

// Hands out the first tastes that the phrase meets, one to a feature. There may be too few.
fn gather(hidden: Phrase, tastes: [Taste], company: Int) -> List<Herder> {
  var herders = List<Herder>()
  for liking in tastes {
    is_taken = herders.any(herder => herder.taste.feature == liking.feature)
    if herders.size < company and not is_taken and liking.is_met_by(hidden) {
      herders.push(Herder { alp: Alp.all[herders.size], taste: liking })
    }
  }

  herders
}

pub fn Evening.is_won_by(self, call: Phrase) -> Bool {
  claim result == every herder in @herders { herder.taste.is_met_by(call) }

  @herders.all(herder => herder.taste.is_met_by(call))
}

pub proof fn every_evening_can_be_won(evening: Evening) { claim evening.is_won_by(evening.hidden) }
