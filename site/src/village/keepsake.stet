// What was left behind near each photograph, and what Gran says when it's dug up.

pub table Keepsake | label: Str         | line: Str {
  brush            | "scrubbing brush"  | "Mam’s brush! Ninety years, and I still feel I ought to wipe my feet."
  sickle           | "sickle"           | "Uncle Seth hunted for that all summer. I never told him I’d been playing pirates."
  bucket           | "bucket"           | "That’s the one that leaked. I had to run, or I got home with nothing."
  inkwell          | "inkwell"          | "I threw it at him after school. It’s as well for you that I missed."
  horseshoe        | "horseshoe"        | "The first that Tom ever made. It fitted no horse alive, so he gave it to me."
  buckle           | "parachute buckle" | "It came with the silk. Peggy said it was her something borrowed, from the RAF."
  spoon            | "trifle spoon"     | "Mam never did go back for it. She had both arms full of Dad."
  bell             | "bicycle bell"     | "They used to come out smiling when I rang it. I took it off for that last round."
  tankard          | "tankard"          | "Tom carried it out without thinking. He said he’d had other things on his mind."
  locket           | "locket"           | "The clasp went when he swung me round. We’re both still in there, if you look."
  shuttle          | "shuttle"          | "Every weaver took one home. I left mine where it could hear the river."
  rattle           | "rattle"           | "Your mother threw it out of the pram. I couldn’t turn round, love, or I’d have stayed."
}
