// The English words that the package knows without being taught.
//
// An abbreviation is listed without its last period. One that's in lowercase matches in any case,
// so one that's also an ordinary word, such as "Rev", is listed with its capital.

// These lead into the next word, so they never end a sentence.
pub const leading_abbreviations =
  set_of("mr mrs Ms Mx messrs mme mlle Prof Rev Hon Fr Pres e.g i.e eg ie cf viz vs v")

// These finish a phrase, so a capital after one is unlikely to belong with it.
pub const trailing_abbreviations = set_of("etc ibid lb lbs oz yd yds hr hrs mins secs yrs tbsp tsp")

// These usually go before a name. Most are ranks or offices.
pub const titles = set_of("dr mt Gen Gov Sen Rep Col Maj capt lt lieut sgt cpl Adm cmdr supt Det")

// These may or may not end a sentence. "Dr." can be a drive, and "St." a street.
pub const plain_abbreviations = titles.union(set_of("""
  st jr sr esq inc ltd co corp bros dept univ assn govt ft ave blvd rd hwy apt Sq
  feb apr aug sep sept oct nov Dec Mon tue tues thu thur thurs fri
  Ala Ariz Calif Colo Conn Fla Ga Kan Ky Md Mich Minn Neb Nev Okla Tenn Va Vt Wis Wyo
  al approx ca cit ed eds esp est excl incl misc resp
  ch Chap eq eqs Fig Figs pp vol vols
  """))

// These are also words or names, and are only abbreviations before a number.
pub const numbered_abbreviations = set_of(
  "no nos nr p c art chap fig figs sec sect para ref refs op ex ext tel min max jan mar jun jul dec"
)

// Common first words of a sentence that are seldom any part of a name.
pub const sentence_starters = set_of("""
  A An The This That These Those There Here Such Some Any All Both Each Every Many Most Several
  I You He She It We They One My Your His Her Its Our Their
  Everyone Everybody Everything Someone Somebody Something Nobody Nothing None No Not Yes
  Who Whose What Which When Where Why How And But Or Nor So Yet
  If Unless Because Since Although Though While Once Until As
  After Before At By For From In On Of To With Without During Despite
  Is Are Was Were Do Does Did Has Have Had Can Could Should Would Let Please See
  Also However Meanwhile Moreover Nevertheless Therefore Thus Hence Instead Otherwise
  Then Now Later Soon Still Finally Today Yesterday Tomorrow Perhaps Maybe Even Only
  """)

// These follow the speaker's name in "Why?" Ann asked.
pub const speech_verbs = set_of("""
  added adds answered answers asked asks called cried cries demanded exclaimed gasped inquired
  murmured muttered repeated replied replies said says screamed shouted shouts snapped whispered
  whispers wondered wonders yelled yells
  """)

// These open a phrase that can't be a sentence by itself, such as "At 5 p.m.".
pub const prepositions = set_of("After Around At Before By For From In On Since Until")

fn set_of(words: Str) -> Set<Text> { Set.of(words.words().map(word => "{word}")) }
