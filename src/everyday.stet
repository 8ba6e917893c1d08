// The ordinary words of a trial report. Any other word that the table lacks may be the name of a
// variety or a measure that has left it, so these are the only ones that the reader can pass over.
//
// A word that's left out costs the author a rewording. One that shouldn't be here, such as "same"
// or "too", lets a claim through unchecked.

pub type Kind =
  | setting      // the season, the site, the work or the report itself
  | observation  // what a crop or a season did or was, with no comparison
  | opener       // a word that often starts a sentence, and so has a capital

const settings = """
  rain rainfall frost frosts snow drought storm storms wind winds weather sunshine temperature
  temperatures conditions season seasons year years month months week weeks spring summer autumn
  winter site sites soil soils field fields plot plots replicate replicates trials crop crops
  disease sowing drilling planting harvest harvesting spraying irrigation fertilizer fertiliser
  nitrogen fungicide herbicide pressure yields result results data details analysis variance report
  trial part parts weed weeds pest pests establishment growth gap margin difference land
  """

const capitalized_settings = """
  january february march april may june july august september october november december table figure
  fig figures appendix section
  """

const observations = """
  lodge lodged lodging leaned brackled sprout sprouted shattered germinated established tillered
  suffered survived recovered susceptible resistant tolerant prone affected damaged infected
  diseased healthy clean mildew rust septoria blight suited suitable recommended new newcomer tall
  short high low early late weak stiff good poor well badly poorly heavily dry wet cold cool warm
  hot mild sown resown drilled planted harvested severely yellow brown light heavy
  """

const openers = """
  we our there these some most many each all further after before during despite since when under
  across over throughout as once then now thus consequently moreover furthermore interestingly
  surprisingly notably unfortunately importantly summary conclusion general addition averaged note
  """

const kinds: Map<Text, Kind> = Map.of_pairs(
  listed(settings, :setting)
    + listed(capitalized_settings, :setting)
    + listed(observations, :observation)
    + listed(openers, :opener)
)

fn listed(words: Str, kind: Kind) -> List<(Text, Kind)> {
  words.words().map(word => ("{word}", kind))
}

// `word` is in lower case.
pub fn kind_of(word: Str) -> Kind? { kinds.get(word) }

// Whether a word has a capital wherever it stands. `word` is in lower case.
pub fn takes_capital(word: Str) -> Bool { capitalized_settings.words().has(word.trim_suffix(".")) }
