// Vague historical dates, such as "early 1700s", "before 1850" or "about 1920?", in one word each.

pub module
