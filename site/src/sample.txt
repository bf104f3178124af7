The door in the hill had been shut for forty years, and when Mara finally put her shoulder to it, the hinges gave way with a sound like a long breath let go. Cold came out. It smelled of wet chalk, of iron, of something older than either; it lifted the hair from her neck and went on down the valley without her.

“After you,” said Dr. Okafor. “It was your grandmother’s hill.”

They had a lamp apiece, a rope that the shop had sworn was new, and a map drawn on the back of a seed catalog. The map was no help. It showed a passage 3.5 meters wide (there was none), a pool marked with a small, emphatic cross, and then, where the paper had been folded once too often, nothing at all. Had the old woman meant to finish it? Or had she come to the edge of what she was willing to tell? Mara put it away.

She went down the first ladder. She crossed the wet stone floor. She found the second iron ladder. She checked the knot on her rope. She went down that one too. She waited for him at the bottom.

Then the roof fell away—simply left, like a guest who has had enough—and her light went up and up and found no end to anything. Oh, but the stone! It hung in ropes and folds and needles, it dripped from itself, it had been pouring for a hundred thousand years toward a floor it would never quite reach. She forgot to breathe. Somewhere far off, patient as a clock, one drop let go.

“How long?” she whispered.

“A finger’s width in a century, if the rain is kind,” he said. He had taken off his helmet, as people do in church. “That one was started before there was a word for water. Don’t touch it! The oil from one hand would be enough to stop it for good.”

The path turned left, and they followed it. The walls drew in, and they ducked their heads. The stream grew loud, and they stopped talking. The lamps burned low, and they changed the cells. The floor sloped down, and they went with it. By the time the passage opened again, Mara had counted nine hundred steps and lost faith in every one of them.

The pool lay exactly where the cross had promised. It was so still that she took it at first for a hole, a second cavern hung upside down beneath the first, with its own pale spires and its own two small, astonished lights. On the far side stood a kitchen chair. Nothing else: no table, no bones, no chest of coins. Just a chair… green once, and furred now with crystal to the knees.

She waded across. The water took her ankles, her shins, the last of her good sense; behind her the doctor was saying something about insurance. Under the seat, wrapped in oilcloth and tied with a bootlace, was a notebook. She knew the handwriting at once, from a drawer full of birthday cards.

Monday was dry and very cold. Tuesday brought a little more water. Wednesday the big one dripped twice. Thursday there was no change. It went on like that for years, page upon page, a life’s worth of afternoons spent sitting in the dark and listening to a mountain make up its mind. And on the last page, at 4 p.m. on the day before the door was shut, there was a single line. It grew!

Mara laughed, and the cave, which had been saving the sound for so long, gave it back to her eleven times. Then she wiped the chair with her sleeve. She sat, turned to a clean page, put out her lamp—and listened.
