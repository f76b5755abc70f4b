| trial | location | right | near | far | misnamed | wrong |
|-|-|-:|-:|-:|-:|-:|
| good | quiet_set | 399 | 1 | 0 | 0 | 0 |
| good | quiet_set_44k | 400 | 0 | 0 | 0 | 0 |
| good | quiet_set_48k | 399 | 1 | 0 | 0 | 0 |
| good | small_room | 394 | 3 | 0 | 0 | 3 |
| good | noisy_room_cut_close | 391 | 6 | 0 | 0 | 3 |
| good | hall | 245 | 131 | 0 | 0 | 24 |
| good | loud_hiss | 398 | 2 | 0 | 0 | 0 |
| good | voices | 385 | 1 | 0 | 0 | 14 |
| good | rumble | 396 | 1 | 0 | 0 | 3 |
| strays | quiet_set | 399 | 0 | 0 | 0 | 1 |
| strays | quiet_set_44k | 400 | 0 | 0 | 0 | 0 |
| strays | quiet_set_48k | 398 | 1 | 0 | 0 | 1 |
| strays | small_room | 386 | 5 | 0 | 0 | 9 |
| strays | noisy_room_cut_close | 391 | 6 | 0 | 0 | 3 |
| strays | hall | 197 | 94 | 0 | 0 | 109 |
| strays | loud_hiss | 400 | 0 | 0 | 0 | 0 |
| strays | voices | 330 | 0 | 0 | 0 | 70 |
| strays | rumble | 397 | 1 | 1 | 0 | 1 |
| lingering | quiet_set | 400 | 0 | 0 | 0 | 0 |
| lingering | quiet_set_44k | 400 | 0 | 0 | 0 | 0 |
| lingering | quiet_set_48k | 399 | 0 | 0 | 1 | 0 |
| lingering | small_room | 394 | 0 | 0 | 6 | 0 |
| lingering | noisy_room_cut_close | 389 | 0 | 0 | 5 | 6 |
| lingering | hall | 376 | 0 | 0 | 23 | 1 |
| lingering | loud_hiss | 393 | 0 | 0 | 3 | 4 |
| lingering | voices | 336 | 0 | 0 | 63 | 1 |
| lingering | rumble | 383 | 0 | 0 | 9 | 8 |
| pause | quiet_set | 400 | 0 | 0 | 0 | 0 |
| pause | quiet_set_44k | 400 | 0 | 0 | 0 | 0 |
| pause | quiet_set_48k | 400 | 0 | 0 | 0 | 0 |
| pause | small_room | 399 | 0 | 0 | 1 | 0 |
| pause | noisy_room_cut_close | 394 | 0 | 0 | 4 | 2 |
| pause | hall | 384 | 0 | 0 | 16 | 0 |
| pause | loud_hiss | 397 | 0 | 0 | 2 | 1 |
| pause | voices | 337 | 0 | 0 | 59 | 4 |
| pause | rumble | 398 | 0 | 0 | 1 | 1 |
| full_end_word | quiet_set | 398 | 1 | 0 | 1 | 0 |
| full_end_word | quiet_set_44k | 399 | 1 | 0 | 0 | 0 |
| full_end_word | quiet_set_48k | 398 | 1 | 0 | 1 | 0 |
| full_end_word | small_room | 398 | 1 | 0 | 1 | 0 |
| full_end_word | noisy_room_cut_close | 383 | 0 | 3 | 5 | 9 |
| full_end_word | hall | 388 | 0 | 4 | 6 | 2 |
| full_end_word | loud_hiss | 348 | 1 | 1 | 13 | 37 |
| full_end_word | voices | 396 | 1 | 2 | 0 | 1 |
| full_end_word | rumble | 341 | 2 | 0 | 13 | 44 |
| short_end_word | quiet_set | 374 | 2 | 0 | 5 | 19 |
| short_end_word | quiet_set_44k | 378 | 1 | 0 | 1 | 20 |
| short_end_word | quiet_set_48k | 376 | 0 | 1 | 5 | 18 |
| short_end_word | small_room | 337 | 0 | 2 | 20 | 41 |
| short_end_word | noisy_room_cut_close | 302 | 0 | 1 | 20 | 77 |
| short_end_word | hall | 285 | 2 | 2 | 36 | 75 |
| short_end_word | loud_hiss | 202 | 0 | 2 | 34 | 162 |
| short_end_word | voices | 273 | 1 | 5 | 21 | 100 |
| short_end_word | rumble | 200 | 1 | 1 | 23 | 175 |
| middle_word | quiet_set | 395 | 1 | 2 | 2 | 0 |
| middle_word | quiet_set_44k | 397 | 1 | 0 | 2 | 0 |
| middle_word | quiet_set_48k | 394 | 1 | 0 | 5 | 0 |
| middle_word | small_room | 377 | 5 | 6 | 12 | 0 |
| middle_word | noisy_room_cut_close | 323 | 10 | 22 | 44 | 1 |
| middle_word | hall | 367 | 3 | 7 | 22 | 1 |
| middle_word | loud_hiss | 258 | 19 | 31 | 91 | 1 |
| middle_word | voices | 388 | 2 | 7 | 3 | 0 |
| middle_word | rumble | 289 | 19 | 20 | 70 | 2 |
| swapped_word | quiet_set | 275 | 2 | 1 | 59 | 63 |
| swapped_word | quiet_set_44k | 337 | 2 | 0 | 26 | 35 |
| swapped_word | quiet_set_48k | 300 | 1 | 1 | 45 | 53 |
| swapped_word | small_room | 223 | 9 | 6 | 94 | 68 |
| swapped_word | noisy_room_cut_close | 141 | 17 | 18 | 136 | 88 |
| swapped_word | hall | 289 | 5 | 8 | 69 | 29 |
| swapped_word | loud_hiss | 57 | 7 | 9 | 214 | 113 |
| swapped_word | voices | 336 | 3 | 2 | 35 | 24 |
| swapped_word | rumble | 196 | 8 | 8 | 110 | 78 |
| other_line | quiet_set | 380 | 0 | 0 | 9 | 11 |
| other_line | quiet_set_44k | 393 | 0 | 0 | 2 | 5 |
| other_line | quiet_set_48k | 390 | 0 | 0 | 5 | 5 |
| other_line | small_room | 367 | 0 | 0 | 19 | 14 |
| other_line | noisy_room_cut_close | 336 | 0 | 0 | 46 | 18 |
| other_line | hall | 386 | 0 | 0 | 11 | 3 |
| other_line | loud_hiss | 310 | 0 | 0 | 64 | 26 |
| other_line | voices | 392 | 0 | 0 | 5 | 3 |
| other_line | rumble | 358 | 0 | 0 | 29 | 13 |
| soft_word | quiet_set | 380 | 8 | 0 | 0 | 12 |
| soft_word | quiet_set_44k | 370 | 11 | 1 | 0 | 18 |
| soft_word | quiet_set_48k | 369 | 14 | 2 | 0 | 15 |
| soft_word | small_room | 330 | 53 | 0 | 0 | 17 |
| soft_word | noisy_room_cut_close | 296 | 85 | 2 | 0 | 17 |
| soft_word | hall | 251 | 124 | 2 | 0 | 23 |
| soft_word | loud_hiss | 301 | 93 | 1 | 0 | 5 |
| soft_word | voices | 313 | 56 | 2 | 0 | 29 |
| soft_word | rumble | 307 | 87 | 1 | 0 | 5 |
| late_soft_word | quiet_set | 393 | 1 | 0 | 3 | 3 |
| late_soft_word | quiet_set_44k | 390 | 0 | 0 | 5 | 5 |
| late_soft_word | quiet_set_48k | 389 | 0 | 0 | 7 | 4 |
| late_soft_word | small_room | 361 | 0 | 0 | 5 | 34 |
| late_soft_word | noisy_room_cut_close | 274 | 0 | 1 | 7 | 118 |
| late_soft_word | hall | 364 | 0 | 0 | 8 | 28 |
| late_soft_word | loud_hiss | 26 | 0 | 0 | 4 | 370 |
| late_soft_word | voices | 282 | 0 | 0 | 14 | 104 |
| late_soft_word | rumble | 83 | 0 | 0 | 7 | 310 |
| short_words | quiet_set | 400 | 0 | 0 | 0 | 0 |
| short_words | quiet_set_44k | 400 | 0 | 0 | 0 | 0 |
| short_words | quiet_set_48k | 399 | 0 | 0 | 0 | 1 |
| short_words | small_room | 356 | 11 | 0 | 0 | 33 |
| short_words | noisy_room_cut_close | 321 | 16 | 1 | 0 | 62 |
| short_words | hall | 142 | 162 | 1 | 0 | 95 |
| short_words | loud_hiss | 374 | 14 | 0 | 0 | 12 |
| short_words | voices | 350 | 0 | 1 | 0 | 49 |
| short_words | rumble | 373 | 20 | 0 | 0 | 7 |
| word_in_long_line | quiet_set | 398 | 0 | 0 | 2 | 0 |
| word_in_long_line | quiet_set_44k | 397 | 0 | 1 | 2 | 0 |
| word_in_long_line | quiet_set_48k | 395 | 0 | 1 | 4 | 0 |
| word_in_long_line | small_room | 388 | 2 | 1 | 9 | 0 |
| word_in_long_line | noisy_room_cut_close | 351 | 3 | 8 | 38 | 0 |
| word_in_long_line | hall | 383 | 5 | 7 | 5 | 0 |
| word_in_long_line | loud_hiss | 246 | 9 | 6 | 136 | 3 |
| word_in_long_line | voices | 397 | 0 | 0 | 3 | 0 |
| word_in_long_line | rumble | 298 | 6 | 6 | 87 | 3 |
| slow_long_line | quiet_set | 400 | 0 | 0 | 0 | 0 |
| slow_long_line | quiet_set_44k | 398 | 0 | 0 | 0 | 2 |
| slow_long_line | quiet_set_48k | 398 | 0 | 0 | 0 | 2 |
| slow_long_line | small_room | 384 | 11 | 0 | 0 | 5 |
| slow_long_line | noisy_room_cut_close | 356 | 30 | 1 | 0 | 13 |
| slow_long_line | hall | 189 | 106 | 0 | 0 | 105 |
| slow_long_line | loud_hiss | 308 | 79 | 3 | 0 | 10 |
| slow_long_line | voices | 390 | 3 | 0 | 0 | 7 |
| slow_long_line | rumble | 306 | 65 | 3 | 0 | 26 |
| held_consonant | quiet_set | 385 | 0 | 0 | 8 | 7 |
| held_consonant | quiet_set_44k | 329 | 0 | 0 | 14 | 57 |
| held_consonant | quiet_set_48k | 318 | 0 | 0 | 17 | 65 |
| held_consonant | small_room | 273 | 0 | 0 | 25 | 102 |
| held_consonant | noisy_room_cut_close | 49 | 0 | 3 | 6 | 342 |
| held_consonant | hall | 325 | 0 | 1 | 21 | 53 |
| held_consonant | loud_hiss | 56 | 0 | 0 | 4 | 340 |
| held_consonant | voices | 200 | 0 | 0 | 92 | 108 |
| held_consonant | rumble | 143 | 0 | 0 | 4 | 253 |
| claps | quiet_set | 399 | 0 | 0 | 0 | 1 |
| claps | quiet_set_44k | 400 | 0 | 0 | 0 | 0 |
| claps | quiet_set_48k | 397 | 0 | 0 | 0 | 3 |
| claps | small_room | 336 | 4 | 0 | 0 | 60 |
| claps | noisy_room_cut_close | 387 | 6 | 1 | 0 | 6 |
| claps | hall | 125 | 72 | 3 | 0 | 200 |
| claps | loud_hiss | 298 | 2 | 2 | 0 | 98 |
| claps | voices | 365 | 0 | 1 | 0 | 34 |
| claps | rumble | 385 | 1 | 1 | 0 | 13 |
| strays_in_pause | quiet_set | 400 | 0 | 0 | 0 | 0 |
| strays_in_pause | quiet_set_44k | 398 | 0 | 0 | 0 | 2 |
| strays_in_pause | quiet_set_48k | 399 | 0 | 0 | 0 | 1 |
| strays_in_pause | small_room | 387 | 8 | 0 | 0 | 5 |
| strays_in_pause | noisy_room_cut_close | 378 | 11 | 1 | 0 | 10 |
| strays_in_pause | hall | 196 | 135 | 0 | 0 | 69 |
| strays_in_pause | loud_hiss | 391 | 4 | 1 | 0 | 4 |
| strays_in_pause | voices | 290 | 0 | 0 | 0 | 110 |
| strays_in_pause | rumble | 387 | 11 | 1 | 0 | 1 |
| strays_in_long_pause | quiet_set | 400 | 0 | 0 | 0 | 0 |
| strays_in_long_pause | quiet_set_44k | 399 | 0 | 0 | 1 | 0 |
| strays_in_long_pause | quiet_set_48k | 400 | 0 | 0 | 0 | 0 |
| strays_in_long_pause | small_room | 395 | 0 | 0 | 5 | 0 |
| strays_in_long_pause | noisy_room_cut_close | 386 | 0 | 0 | 14 | 0 |
| strays_in_long_pause | hall | 353 | 0 | 0 | 47 | 0 |
| strays_in_long_pause | loud_hiss | 396 | 0 | 0 | 2 | 2 |
| strays_in_long_pause | voices | 319 | 0 | 0 | 81 | 0 |
| strays_in_long_pause | rumble | 398 | 0 | 0 | 2 | 0 |
| word_in_pause | quiet_set | 400 | 0 | 0 | 0 | 0 |
| word_in_pause | quiet_set_44k | 398 | 2 | 0 | 0 | 0 |
| word_in_pause | quiet_set_48k | 399 | 1 | 0 | 0 | 0 |
| word_in_pause | small_room | 387 | 7 | 0 | 0 | 6 |
| word_in_pause | noisy_room_cut_close | 381 | 11 | 0 | 0 | 8 |
| word_in_pause | hall | 186 | 158 | 1 | 0 | 55 |
| word_in_pause | loud_hiss | 393 | 6 | 0 | 0 | 1 |
| word_in_pause | voices | 390 | 0 | 0 | 0 | 10 |
| word_in_pause | rumble | 367 | 30 | 1 | 0 | 2 |
| late_word_in_pause | quiet_set | 400 | 0 | 0 | 0 | 0 |
| late_word_in_pause | quiet_set_44k | 400 | 0 | 0 | 0 | 0 |
| late_word_in_pause | quiet_set_48k | 400 | 0 | 0 | 0 | 0 |
| late_word_in_pause | small_room | 393 | 0 | 0 | 4 | 3 |
| late_word_in_pause | noisy_room_cut_close | 390 | 0 | 0 | 6 | 4 |
| late_word_in_pause | hall | 367 | 0 | 0 | 31 | 2 |
| late_word_in_pause | loud_hiss | 363 | 0 | 0 | 2 | 35 |
| late_word_in_pause | voices | 391 | 0 | 0 | 8 | 1 |
| late_word_in_pause | rumble | 347 | 0 | 1 | 2 | 50 |
| held_hum | quiet_set | 397 | 0 | 0 | 2 | 1 |
| held_hum | quiet_set_44k | 397 | 0 | 0 | 2 | 1 |
| held_hum | quiet_set_48k | 399 | 0 | 0 | 1 | 0 |
| held_hum | small_room | 333 | 0 | 0 | 1 | 66 |
| held_hum | noisy_room_cut_close | 26 | 0 | 3 | 6 | 365 |
| held_hum | hall | 263 | 0 | 1 | 14 | 122 |
| held_hum | loud_hiss | 20 | 0 | 0 | 2 | 378 |
| held_hum | voices | 30 | 0 | 0 | 117 | 253 |
| held_hum | rumble | 10 | 0 | 0 | 2 | 388 |
| end_syllable | quiet_set | 392 | 0 | 0 | 3 | 5 |
| end_syllable | quiet_set_44k | 393 | 0 | 0 | 4 | 3 |
| end_syllable | quiet_set_48k | 395 | 1 | 0 | 1 | 3 |
| end_syllable | small_room | 361 | 1 | 1 | 20 | 17 |
| end_syllable | noisy_room_cut_close | 311 | 1 | 5 | 21 | 62 |
| end_syllable | hall | 312 | 3 | 7 | 34 | 44 |
| end_syllable | loud_hiss | 201 | 0 | 1 | 39 | 159 |
| end_syllable | voices | 325 | 2 | 6 | 12 | 55 |
| end_syllable | rumble | 188 | 1 | 0 | 28 | 183 |
| softer_word | quiet_set | 396 | 3 | 0 | 0 | 1 |
| softer_word | quiet_set_44k | 395 | 2 | 0 | 0 | 3 |
| softer_word | quiet_set_48k | 397 | 3 | 0 | 0 | 0 |
| softer_word | small_room | 264 | 33 | 0 | 0 | 103 |
| softer_word | noisy_room_cut_close | 240 | 25 | 2 | 0 | 133 |
| softer_word | hall | 115 | 94 | 3 | 0 | 188 |
| softer_word | loud_hiss | 184 | 15 | 2 | 0 | 199 |
| softer_word | voices | 235 | 2 | 0 | 0 | 163 |
| softer_word | rumble | 195 | 10 | 2 | 0 | 193 |
| lingering_louder | quiet_set | 390 | 0 | 0 | 10 | 0 |
| lingering_louder | quiet_set_44k | 383 | 0 | 0 | 17 | 0 |
| lingering_louder | quiet_set_48k | 389 | 0 | 0 | 11 | 0 |
| lingering_louder | small_room | 255 | 0 | 0 | 144 | 1 |
| lingering_louder | noisy_room_cut_close | 224 | 0 | 1 | 171 | 4 |
| lingering_louder | hall | 198 | 0 | 0 | 200 | 2 |
| lingering_louder | loud_hiss | 145 | 0 | 0 | 231 | 24 |
| lingering_louder | voices | 122 | 0 | 0 | 276 | 2 |
| lingering_louder | rumble | 131 | 0 | 0 | 250 | 19 |
