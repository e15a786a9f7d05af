{
  "titles": {
    "male": ["janab", "mr", "sh", "shree", "shri", "sree", "sri", "thiru"],
    "female": ["km", "kum", "kumari", "miss", "mrs", "ms", "shrimati", "smt", "srimati", "tmt"],
    "neutral": ["adv", "capt", "dr", "late", "mx", "prof"]
  },
  "abbreviations": {
    "abd": ["abdul"],
    "bhd": ["bahadur"],
    "km": ["kumari"],
    "kr": ["kumar"],
    "md": ["mohammed"],
    "mohd": ["mohammed"],
    "pd": ["prasad"],
    "sk": ["shaikh"]
  },
  "spellings": [
    ["aa", "a"], ["ee", "i"], ["ii", "i"], ["oo", "u"], ["uu", "u"], ["ou", "au"], ["ow", "au"],
    ["ksh", "x"], ["ks", "x"], ["cch", "ch"], ["chh", "ch"], ["ph", "f"], ["w", "v"], ["q", "k"],
    ["bb", "b"], ["dd", "d"], ["jj", "j"], ["kk", "k"], ["ll", "l"], ["mm", "m"], ["nn", "n"],
    ["pp", "p"], ["rr", "r"], ["ss", "s"], ["tt", "t"],
    ["sh", "s"], ["th", "t"], ["dh", "d"]
  ],
  "variants": [
    ["agarwal", "agrawal", "aggarwal"],
    ["ahmed", "ahmad"],
    ["banerjee", "bandyopadhyay", "bandopadhyay"],
    ["begum", "begam"],
    ["chatterjee", "chattopadhyay"],
    ["chaudhary", "chaudhari", "choudhury", "chowdhury"],
    ["de", "dey"],
    ["hussain", "husain", "hussein", "hossain"],
    ["iyer", "aiyar", "ayyar"],
    ["kumari"],
    ["mohammed", "mohammad", "muhammad", "muhammed"],
    ["mukherjee", "mukhopadhyay"],
    ["nair", "nayar"],
    ["om", "aum"],
    ["reddy", "reddi"],
    ["shaikh", "sheikh", "shaik"],
    ["syed", "sayyid", "sayed", "saiyed"],
    ["verma", "varma"],
    ["vijay", "bijay", "bijoy"]
  ],
  "endings": ["bahen", "bai", "behn", "ben", "bhai", "rao"]
}
