{
  "variants": {
    "ا": "أإآٱ",
    "و": "ؤ",
    "ي": "ىئی",
    "ه": "ة",
    "ك": "ک",
    "لا": "\ufefb\ufefc\ufef5\ufef6\ufef7\ufef8\ufef9\ufefa",
    "0": "٠۰",
    "1": "١۱",
    "2": "٢۲",
    "3": "٣۳",
    "4": "٤۴",
    "5": "٥۵",
    "6": "٦۶",
    "7": "٧۷",
    "8": "٨۸",
    "9": "٩۹"
  },
  "marks": "\u0640\u064b\u064c\u064d\u064e\u064f\u0650\u0651\u0652\u0653\u0654\u0655\u0670\u061c\u200b\u200c\u200d\u200e\u200f\ufeff"
}
