# circa
A one-word value for vague historical dates, such as "early 1700s", "before 1850" or "about 1920?".
