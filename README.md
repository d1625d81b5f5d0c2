# Spell Your Stomach Growl

Type the noise your stomach made in the exam, and meet the creature that made it.
