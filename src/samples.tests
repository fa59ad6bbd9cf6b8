// Data that the tests of several modules share.
import json
import ./comparison { Comparison, MinWords }
import ./reading { Reading }
import ./spelling { Spelling }
import ./stock_bodies { StockBodies }
import ./stories { Article, ArticleKey, Rank }
import ./wording { Wording }

pub const arabic_table: [u8] = embed "../example/arabic.json"

pub fn arabic() -> Spelling { Spelling(json.decode<spelling.Table>(arabic_table)) }

pub fn arabic_comparison(min_words: MinWords = 1) -> Comparison {
  Comparison { run_length: 3, similarity: 50, min_words, spelling: arabic() }
}

// Two agency reports that have nothing to do with each other.
pub const metro = "أعلنت هيئة الطرق والمواصلات في دبي اليوم افتتاح خط جديد للمترو يربط المطار بوسط المدينة ويضم 14 محطة على امتداد ثلاثين كيلومترا"
pub const rain = "توقع المركز الوطني للأرصاد هطول أمطار غزيرة على المناطق الشرقية غدا مع رياح قوية مثيرة للغبار وانخفاض ملحوظ في درجات الحرارة"

// The first report again, with other letter variants and with marks.
pub const metro_respelled = "اعلنَت هييه الطُّرق والمواصـــلات فى دُبَيّ اليوم إفتتاح خطٍّ جديد للمترو يربط المطار بوسط المدينه ويضمّ ١٤ محطه علي إمتداد ث\u{fefb}ثين كيلومتراً"

// Shorter reports, which are just long enough to be compared by default.
pub const ten_words = "أعلنت هيئة الطرق والمواصلات اليوم افتتاح خط جديد لمترو دبي"
pub const fog = "أعلنت إدارة مطار دبي إغلاق المدرج الشمالي صباح اليوم بسبب الضباب الكثيف"
pub const fog_respelled = "اعلنتْ اداره مطار دبـي اغلاقَ المدرج الشمالي صباح اليوم بسبب الضباب الكثيف"
pub const gold = "ارتفعت أسعار الذهب في أسواق الإمارات إلى أعلى مستوى لها منذ بداية العام"
pub const gold_respelled = "ارتفعت اسعار الذهبِ في اسواق الامارات الى اعلى مستوى لها منذ بدايه العام"

// Headlines that have nothing to do with each other.
pub const quake = "زلزال يضرب جنوب إيران"
pub const airport = "إغلاق مطار دبي بسبب الضباب"
pub const forecast = "أمطار غزيرة غداً"
pub const cup = "فوز العين بكأس رئيس الدولة"
pub const new_line = "افتتاح خط جديد للمترو"

// `airport` again, with marks and one more word.
pub const closure = "إغلاقُ مطار دبـي بسبب الضباب الكثيف"

// Emoji as phones write them, with an invisible character that asks for color.
pub const warning = "⚠\u{fe0f}"
pub const football = "⚽\u{fe0f}"

// The body of a flash: "details to follow".
pub const stock = "التفاصيل لاحقاً"

// What an outlet gives in place of a paid article, and the same with other variants and marks.
pub const paywall =
  "هذا المحتوى متاح للمشتركين فقط اشترك الآن لقراءة المقال كاملا أو سجل الدخول إلى حسابك"

pub const paywall_respelled =
  "هذا المحتوي متاحٌ للمشتركين فقـط إشترك الان لقراءه المقال كاملاً او سجّل الدخول الى حسابك"

pub fn stock_bodies(listed: [Text]) -> StockBodies { StockBodies(listed, arabic()) }

pub fn first_words(text: Str, count: Size) -> Text {
  text.words().list().first_items(count).join(" ")
}

// The twenty words from w`first` on. Two of these are similar if they start at most five apart.
pub fn twenty_words(first: Int) -> Text { List.filled_by(20, i => "w{first + i}").join(" ") }

pub fn reading_of(body: Str) -> Reading { Reading("", body, stock_bodies([]), arabic_comparison()) }

pub fn wording_of(body: Str) -> Wording { reading_of(body).wording }

pub fn key(id: Str) -> ArticleKey { ArticleKey { outlet: "wam", id } }

pub fn article(id: Str, rank: Rank = 1) -> Article {
  Article { key: key(id), url: "https://wam.example/{id}", headline: "عُنوان {id}", rank }
}
