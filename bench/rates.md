| trial | location | right | near | far | misnamed | wrong |
|-|-|-:|-:|-:|-:|-:|
| good | quiet_set | 399 | 1 | 0 | 0 | 0 |
| good | quiet_set_44k | 400 | 0 | 0 | 0 | 0 |
| good | quiet_set_48k | 399 | 1 | 0 | 0 | 0 |
| good | small_room | 396 | 3 | 0 | 0 | 1 |
| good | noisy_room_cut_close | 391 | 6 | 0 | 0 | 3 |
| good | hall | 246 | 135 | 0 | 0 | 19 |
| good | loud_hiss | 398 | 2 | 0 | 0 | 0 |
| good | voices | 385 | 1 | 0 | 0 | 14 |
| good | rumble | 397 | 1 | 0 | 0 | 2 |
| good | passing_hiss | 400 | 0 | 0 | 0 | 0 |
| strays | quiet_set | 400 | 0 | 0 | 0 | 0 |
| strays | quiet_set_44k | 400 | 0 | 0 | 0 | 0 |
| strays | quiet_set_48k | 398 | 1 | 0 | 0 | 1 |
| strays | small_room | 386 | 5 | 0 | 0 | 9 |
| strays | noisy_room_cut_close | 391 | 6 | 0 | 0 | 3 |
| strays | hall | 201 | 97 | 0 | 0 | 102 |
| strays | loud_hiss | 400 | 0 | 0 | 0 | 0 |
| strays | voices | 327 | 0 | 0 | 0 | 73 |
| strays | rumble | 397 | 1 | 1 | 0 | 1 |
| strays | passing_hiss | 395 | 0 | 0 | 0 | 5 |
| lingering | quiet_set | 400 | 0 | 0 | 0 | 0 |
| lingering | quiet_set_44k | 400 | 0 | 0 | 0 | 0 |
| lingering | quiet_set_48k | 399 | 0 | 0 | 1 | 0 |
| lingering | small_room | 393 | 0 | 0 | 7 | 0 |
| lingering | noisy_room_cut_close | 390 | 0 | 0 | 4 | 6 |
| lingering | hall | 380 | 0 | 0 | 19 | 1 |
| lingering | loud_hiss | 394 | 0 | 0 | 2 | 4 |
| lingering | voices | 334 | 0 | 0 | 65 | 1 |
| lingering | rumble | 384 | 0 | 0 | 8 | 8 |
| lingering | passing_hiss | 399 | 0 | 0 | 1 | 0 |
| pause | quiet_set | 400 | 0 | 0 | 0 | 0 |
| pause | quiet_set_44k | 400 | 0 | 0 | 0 | 0 |
| pause | quiet_set_48k | 400 | 0 | 0 | 0 | 0 |
| pause | small_room | 399 | 0 | 0 | 1 | 0 |
| pause | noisy_room_cut_close | 396 | 0 | 0 | 2 | 2 |
| pause | hall | 392 | 0 | 0 | 8 | 0 |
| pause | loud_hiss | 397 | 0 | 0 | 2 | 1 |
| pause | voices | 339 | 0 | 0 | 57 | 4 |
| pause | rumble | 398 | 0 | 0 | 1 | 1 |
| pause | passing_hiss | 400 | 0 | 0 | 0 | 0 |
| full_end_word | quiet_set | 398 | 1 | 0 | 1 | 0 |
| full_end_word | quiet_set_44k | 398 | 1 | 0 | 1 | 0 |
| full_end_word | quiet_set_48k | 398 | 1 | 0 | 1 | 0 |
| full_end_word | small_room | 398 | 1 | 1 | 0 | 0 |
| full_end_word | noisy_room_cut_close | 384 | 0 | 3 | 4 | 9 |
| full_end_word | hall | 388 | 0 | 5 | 5 | 2 |
| full_end_word | loud_hiss | 348 | 1 | 1 | 14 | 36 |
| full_end_word | voices | 395 | 1 | 4 | 0 | 0 |
| full_end_word | rumble | 342 | 2 | 0 | 13 | 43 |
| full_end_word | passing_hiss | 398 | 1 | 0 | 1 | 0 |
| short_end_word | quiet_set | 374 | 2 | 0 | 5 | 19 |
| short_end_word | quiet_set_44k | 377 | 1 | 0 | 2 | 20 |
| short_end_word | quiet_set_48k | 377 | 1 | 0 | 4 | 18 |
| short_end_word | small_room | 327 | 0 | 2 | 19 | 52 |
| short_end_word | noisy_room_cut_close | 295 | 0 | 2 | 19 | 84 |
| short_end_word | hall | 274 | 2 | 1 | 40 | 83 |
| short_end_word | loud_hiss | 196 | 0 | 1 | 33 | 170 |
| short_end_word | voices | 268 | 1 | 6 | 19 | 106 |
| short_end_word | rumble | 198 | 1 | 0 | 21 | 180 |
| short_end_word | passing_hiss | 375 | 1 | 0 | 7 | 17 |
| middle_word | quiet_set | 394 | 1 | 2 | 2 | 1 |
| middle_word | quiet_set_44k | 397 | 1 | 1 | 1 | 0 |
| middle_word | quiet_set_48k | 393 | 1 | 0 | 6 | 0 |
| middle_word | small_room | 377 | 6 | 6 | 11 | 0 |
| middle_word | noisy_room_cut_close | 321 | 12 | 20 | 47 | 0 |
| middle_word | hall | 366 | 3 | 9 | 21 | 1 |
| middle_word | loud_hiss | 254 | 19 | 29 | 97 | 1 |
| middle_word | voices | 388 | 2 | 7 | 3 | 0 |
| middle_word | rumble | 285 | 18 | 19 | 75 | 3 |
| middle_word | passing_hiss | 392 | 3 | 2 | 2 | 1 |
| swapped_word | quiet_set | 275 | 2 | 1 | 58 | 64 |
| swapped_word | quiet_set_44k | 334 | 3 | 0 | 29 | 34 |
| swapped_word | quiet_set_48k | 302 | 2 | 0 | 47 | 49 |
| swapped_word | small_room | 225 | 8 | 6 | 93 | 68 |
| swapped_word | noisy_room_cut_close | 137 | 17 | 18 | 137 | 91 |
| swapped_word | hall | 288 | 5 | 8 | 70 | 29 |
| swapped_word | loud_hiss | 53 | 7 | 11 | 213 | 116 |
| swapped_word | voices | 336 | 3 | 2 | 35 | 24 |
| swapped_word | rumble | 192 | 7 | 8 | 110 | 83 |
| swapped_word | passing_hiss | 276 | 3 | 1 | 65 | 55 |
| other_line | quiet_set | 377 | 0 | 0 | 10 | 13 |
| other_line | quiet_set_44k | 393 | 0 | 0 | 1 | 6 |
| other_line | quiet_set_48k | 389 | 0 | 0 | 7 | 4 |
| other_line | small_room | 366 | 0 | 0 | 20 | 14 |
| other_line | noisy_room_cut_close | 332 | 0 | 0 | 50 | 18 |
| other_line | hall | 385 | 0 | 0 | 11 | 4 |
| other_line | loud_hiss | 303 | 0 | 0 | 73 | 24 |
| other_line | voices | 392 | 0 | 0 | 5 | 3 |
| other_line | rumble | 360 | 0 | 0 | 27 | 13 |
| other_line | passing_hiss | 381 | 0 | 0 | 8 | 11 |
| soft_word | quiet_set | 380 | 8 | 0 | 0 | 12 |
| soft_word | quiet_set_44k | 378 | 8 | 1 | 0 | 13 |
| soft_word | quiet_set_48k | 374 | 15 | 0 | 0 | 11 |
| soft_word | small_room | 339 | 47 | 1 | 0 | 13 |
| soft_word | noisy_room_cut_close | 301 | 80 | 2 | 0 | 17 |
| soft_word | hall | 252 | 130 | 1 | 0 | 17 |
| soft_word | loud_hiss | 304 | 92 | 1 | 0 | 3 |
| soft_word | voices | 322 | 53 | 2 | 0 | 23 |
| soft_word | rumble | 308 | 87 | 1 | 0 | 4 |
| soft_word | passing_hiss | 378 | 13 | 0 | 0 | 9 |
| late_soft_word | quiet_set | 393 | 0 | 0 | 5 | 2 |
| late_soft_word | quiet_set_44k | 389 | 0 | 0 | 4 | 7 |
| late_soft_word | quiet_set_48k | 395 | 0 | 0 | 3 | 2 |
| late_soft_word | small_room | 362 | 0 | 1 | 2 | 35 |
| late_soft_word | noisy_room_cut_close | 281 | 0 | 2 | 3 | 114 |
| late_soft_word | hall | 366 | 0 | 0 | 5 | 29 |
| late_soft_word | loud_hiss | 25 | 0 | 0 | 3 | 372 |
| late_soft_word | voices | 283 | 0 | 0 | 17 | 100 |
| late_soft_word | rumble | 88 | 0 | 0 | 6 | 306 |
| late_soft_word | passing_hiss | 394 | 0 | 0 | 4 | 2 |
| short_words | quiet_set | 400 | 0 | 0 | 0 | 0 |
| short_words | quiet_set_44k | 400 | 0 | 0 | 0 | 0 |
| short_words | quiet_set_48k | 399 | 0 | 0 | 0 | 1 |
| short_words | small_room | 379 | 16 | 0 | 0 | 5 |
| short_words | noisy_room_cut_close | 366 | 18 | 0 | 0 | 16 |
| short_words | hall | 170 | 188 | 1 | 0 | 41 |
| short_words | loud_hiss | 377 | 18 | 0 | 0 | 5 |
| short_words | voices | 336 | 0 | 2 | 0 | 62 |
| short_words | rumble | 377 | 21 | 0 | 0 | 2 |
| short_words | passing_hiss | 399 | 0 | 0 | 0 | 1 |
| word_in_long_line | quiet_set | 398 | 0 | 0 | 2 | 0 |
| word_in_long_line | quiet_set_44k | 397 | 0 | 1 | 2 | 0 |
| word_in_long_line | quiet_set_48k | 396 | 0 | 1 | 3 | 0 |
| word_in_long_line | small_room | 388 | 2 | 1 | 9 | 0 |
| word_in_long_line | noisy_room_cut_close | 352 | 3 | 7 | 38 | 0 |
| word_in_long_line | hall | 379 | 4 | 8 | 9 | 0 |
| word_in_long_line | loud_hiss | 245 | 9 | 5 | 138 | 3 |
| word_in_long_line | voices | 397 | 0 | 0 | 3 | 0 |
| word_in_long_line | rumble | 299 | 6 | 5 | 87 | 3 |
| word_in_long_line | passing_hiss | 398 | 0 | 0 | 2 | 0 |
| slow_long_line | quiet_set | 400 | 0 | 0 | 0 | 0 |
| slow_long_line | quiet_set_44k | 397 | 0 | 0 | 0 | 3 |
| slow_long_line | quiet_set_48k | 396 | 1 | 0 | 0 | 3 |
| slow_long_line | small_room | 386 | 10 | 0 | 0 | 4 |
| slow_long_line | noisy_room_cut_close | 358 | 30 | 1 | 0 | 11 |
| slow_long_line | hall | 202 | 109 | 0 | 0 | 89 |
| slow_long_line | loud_hiss | 313 | 79 | 3 | 0 | 5 |
| slow_long_line | voices | 391 | 3 | 0 | 0 | 6 |
| slow_long_line | rumble | 310 | 67 | 3 | 0 | 20 |
| slow_long_line | passing_hiss | 400 | 0 | 0 | 0 | 0 |
| held_consonant | quiet_set | 386 | 0 | 0 | 8 | 6 |
| held_consonant | quiet_set_44k | 328 | 0 | 0 | 15 | 57 |
| held_consonant | quiet_set_48k | 318 | 0 | 0 | 17 | 65 |
| held_consonant | small_room | 272 | 0 | 0 | 26 | 102 |
| held_consonant | noisy_room_cut_close | 48 | 0 | 2 | 6 | 344 |
| held_consonant | hall | 324 | 0 | 1 | 22 | 53 |
| held_consonant | loud_hiss | 54 | 0 | 0 | 2 | 344 |
| held_consonant | voices | 200 | 0 | 0 | 93 | 107 |
| held_consonant | rumble | 142 | 0 | 0 | 4 | 254 |
| held_consonant | passing_hiss | 387 | 0 | 0 | 8 | 5 |
| claps | quiet_set | 399 | 0 | 0 | 0 | 1 |
| claps | quiet_set_44k | 399 | 0 | 0 | 0 | 1 |
| claps | quiet_set_48k | 395 | 1 | 0 | 0 | 4 |
| claps | small_room | 342 | 4 | 1 | 0 | 53 |
| claps | noisy_room_cut_close | 389 | 6 | 0 | 0 | 5 |
| claps | hall | 133 | 80 | 1 | 0 | 186 |
| claps | loud_hiss | 311 | 1 | 0 | 0 | 88 |
| claps | voices | 364 | 0 | 1 | 0 | 35 |
| claps | rumble | 389 | 1 | 1 | 0 | 9 |
| claps | passing_hiss | 394 | 1 | 0 | 0 | 5 |
| strays_in_pause | quiet_set | 400 | 0 | 0 | 0 | 0 |
| strays_in_pause | quiet_set_44k | 399 | 0 | 0 | 0 | 1 |
| strays_in_pause | quiet_set_48k | 400 | 0 | 0 | 0 | 0 |
| strays_in_pause | small_room | 390 | 8 | 0 | 0 | 2 |
| strays_in_pause | noisy_room_cut_close | 382 | 9 | 1 | 0 | 8 |
| strays_in_pause | hall | 204 | 142 | 0 | 0 | 54 |
| strays_in_pause | loud_hiss | 392 | 4 | 1 | 0 | 3 |
| strays_in_pause | voices | 288 | 0 | 0 | 0 | 112 |
| strays_in_pause | rumble | 387 | 11 | 1 | 0 | 1 |
| strays_in_pause | passing_hiss | 399 | 0 | 0 | 0 | 1 |
| strays_in_long_pause | quiet_set | 400 | 0 | 0 | 0 | 0 |
| strays_in_long_pause | quiet_set_44k | 399 | 0 | 0 | 1 | 0 |
| strays_in_long_pause | quiet_set_48k | 400 | 0 | 0 | 0 | 0 |
| strays_in_long_pause | small_room | 395 | 0 | 0 | 5 | 0 |
| strays_in_long_pause | noisy_room_cut_close | 388 | 0 | 0 | 11 | 1 |
| strays_in_long_pause | hall | 363 | 0 | 0 | 37 | 0 |
| strays_in_long_pause | loud_hiss | 396 | 0 | 0 | 1 | 3 |
| strays_in_long_pause | voices | 322 | 0 | 0 | 78 | 0 |
| strays_in_long_pause | rumble | 396 | 0 | 0 | 3 | 1 |
| strays_in_long_pause | passing_hiss | 397 | 0 | 0 | 3 | 0 |
| word_in_pause | quiet_set | 400 | 0 | 0 | 0 | 0 |
| word_in_pause | quiet_set_44k | 399 | 1 | 0 | 0 | 0 |
| word_in_pause | quiet_set_48k | 400 | 0 | 0 | 0 | 0 |
| word_in_pause | small_room | 390 | 8 | 0 | 0 | 2 |
| word_in_pause | noisy_room_cut_close | 378 | 15 | 0 | 0 | 7 |
| word_in_pause | hall | 195 | 170 | 1 | 0 | 34 |
| word_in_pause | loud_hiss | 389 | 10 | 0 | 0 | 1 |
| word_in_pause | voices | 388 | 0 | 0 | 0 | 12 |
| word_in_pause | rumble | 366 | 31 | 1 | 0 | 2 |
| word_in_pause | passing_hiss | 400 | 0 | 0 | 0 | 0 |
| late_word_in_pause | quiet_set | 400 | 0 | 0 | 0 | 0 |
| late_word_in_pause | quiet_set_44k | 400 | 0 | 0 | 0 | 0 |
| late_word_in_pause | quiet_set_48k | 400 | 0 | 0 | 0 | 0 |
| late_word_in_pause | small_room | 394 | 0 | 0 | 2 | 4 |
| late_word_in_pause | noisy_room_cut_close | 385 | 0 | 0 | 7 | 8 |
| late_word_in_pause | hall | 389 | 0 | 0 | 8 | 3 |
| late_word_in_pause | loud_hiss | 364 | 0 | 0 | 2 | 34 |
| late_word_in_pause | voices | 389 | 0 | 0 | 10 | 1 |
| late_word_in_pause | rumble | 351 | 0 | 1 | 1 | 47 |
| late_word_in_pause | passing_hiss | 400 | 0 | 0 | 0 | 0 |
| held_hum | quiet_set | 396 | 0 | 0 | 2 | 2 |
| held_hum | quiet_set_44k | 397 | 0 | 0 | 2 | 1 |
| held_hum | quiet_set_48k | 399 | 0 | 0 | 1 | 0 |
| held_hum | small_room | 332 | 0 | 0 | 2 | 66 |
| held_hum | noisy_room_cut_close | 26 | 0 | 2 | 7 | 365 |
| held_hum | hall | 263 | 0 | 1 | 12 | 124 |
| held_hum | loud_hiss | 19 | 0 | 0 | 1 | 380 |
| held_hum | voices | 32 | 0 | 0 | 119 | 249 |
| held_hum | rumble | 10 | 0 | 0 | 2 | 388 |
| held_hum | passing_hiss | 396 | 0 | 0 | 2 | 2 |
| end_syllable | quiet_set | 393 | 0 | 0 | 2 | 5 |
| end_syllable | quiet_set_44k | 392 | 0 | 0 | 5 | 3 |
| end_syllable | quiet_set_48k | 395 | 1 | 0 | 1 | 3 |
| end_syllable | small_room | 359 | 1 | 1 | 19 | 20 |
| end_syllable | noisy_room_cut_close | 310 | 1 | 4 | 21 | 64 |
| end_syllable | hall | 307 | 3 | 6 | 34 | 50 |
| end_syllable | loud_hiss | 196 | 0 | 1 | 43 | 160 |
| end_syllable | voices | 323 | 2 | 6 | 12 | 57 |
| end_syllable | rumble | 184 | 2 | 0 | 28 | 186 |
| end_syllable | passing_hiss | 394 | 0 | 0 | 2 | 4 |
| softer_word | quiet_set | 396 | 4 | 0 | 0 | 0 |
| softer_word | quiet_set_44k | 396 | 2 | 0 | 0 | 2 |
| softer_word | quiet_set_48k | 396 | 3 | 0 | 0 | 1 |
| softer_word | small_room | 261 | 36 | 1 | 0 | 102 |
| softer_word | noisy_room_cut_close | 240 | 25 | 2 | 0 | 133 |
| softer_word | hall | 116 | 91 | 3 | 0 | 190 |
| softer_word | loud_hiss | 186 | 16 | 2 | 0 | 196 |
| softer_word | voices | 238 | 2 | 0 | 0 | 160 |
| softer_word | rumble | 197 | 8 | 3 | 0 | 192 |
| softer_word | passing_hiss | 397 | 1 | 0 | 0 | 2 |
| lingering_louder | quiet_set | 389 | 0 | 0 | 11 | 0 |
| lingering_louder | quiet_set_44k | 386 | 0 | 0 | 14 | 0 |
| lingering_louder | quiet_set_48k | 390 | 0 | 0 | 10 | 0 |
| lingering_louder | small_room | 255 | 0 | 0 | 144 | 1 |
| lingering_louder | noisy_room_cut_close | 225 | 0 | 1 | 170 | 4 |
| lingering_louder | hall | 199 | 0 | 0 | 199 | 2 |
| lingering_louder | loud_hiss | 148 | 0 | 0 | 228 | 24 |
| lingering_louder | voices | 121 | 0 | 0 | 277 | 2 |
| lingering_louder | rumble | 131 | 0 | 0 | 250 | 19 |
| lingering_louder | passing_hiss | 389 | 0 | 0 | 11 | 0 |
| knocks | quiet_set | 400 | 0 | 0 | 0 | 0 |
| knocks | quiet_set_44k | 400 | 0 | 0 | 0 | 0 |
| knocks | quiet_set_48k | 398 | 2 | 0 | 0 | 0 |
| knocks | small_room | 393 | 6 | 0 | 0 | 1 |
| knocks | noisy_room_cut_close | 391 | 6 | 0 | 0 | 3 |
| knocks | hall | 245 | 131 | 0 | 0 | 24 |
| knocks | loud_hiss | 399 | 0 | 0 | 0 | 1 |
| knocks | voices | 378 | 0 | 0 | 0 | 22 |
| knocks | rumble | 397 | 1 | 1 | 0 | 1 |
| knocks | passing_hiss | 399 | 0 | 0 | 0 | 1 |
| knock_in_pause | quiet_set | 399 | 0 | 0 | 0 | 1 |
| knock_in_pause | quiet_set_44k | 400 | 0 | 0 | 0 | 0 |
| knock_in_pause | quiet_set_48k | 400 | 0 | 0 | 0 | 0 |
| knock_in_pause | small_room | 392 | 7 | 1 | 0 | 0 |
| knock_in_pause | noisy_room_cut_close | 388 | 10 | 2 | 0 | 0 |
| knock_in_pause | hall | 224 | 150 | 0 | 0 | 26 |
| knock_in_pause | loud_hiss | 393 | 2 | 3 | 0 | 2 |
| knock_in_pause | voices | 386 | 0 | 0 | 0 | 14 |
| knock_in_pause | rumble | 381 | 18 | 1 | 0 | 0 |
| knock_in_pause | passing_hiss | 396 | 0 | 0 | 0 | 4 |
| knock_in_long_pause | quiet_set | 400 | 0 | 0 | 0 | 0 |
| knock_in_long_pause | quiet_set_44k | 400 | 0 | 0 | 0 | 0 |
| knock_in_long_pause | quiet_set_48k | 400 | 0 | 0 | 0 | 0 |
| knock_in_long_pause | small_room | 399 | 0 | 0 | 0 | 1 |
| knock_in_long_pause | noisy_room_cut_close | 396 | 0 | 0 | 2 | 2 |
| knock_in_long_pause | hall | 392 | 0 | 0 | 8 | 0 |
| knock_in_long_pause | loud_hiss | 396 | 0 | 0 | 2 | 2 |
| knock_in_long_pause | voices | 390 | 0 | 0 | 10 | 0 |
| knock_in_long_pause | rumble | 399 | 0 | 0 | 0 | 1 |
| knock_in_long_pause | passing_hiss | 397 | 0 | 0 | 3 | 0 |
| knocks_for_word | quiet_set | 398 | 1 | 0 | 1 | 0 |
| knocks_for_word | quiet_set_44k | 399 | 1 | 0 | 0 | 0 |
| knocks_for_word | quiet_set_48k | 397 | 1 | 1 | 1 | 0 |
| knocks_for_word | small_room | 397 | 0 | 2 | 1 | 0 |
| knocks_for_word | noisy_room_cut_close | 384 | 0 | 3 | 4 | 9 |
| knocks_for_word | hall | 384 | 1 | 8 | 6 | 1 |
| knocks_for_word | loud_hiss | 348 | 1 | 0 | 14 | 37 |
| knocks_for_word | voices | 385 | 3 | 11 | 0 | 1 |
| knocks_for_word | rumble | 344 | 1 | 1 | 7 | 47 |
| knocks_for_word | passing_hiss | 397 | 0 | 0 | 3 | 0 |
| sigh | quiet_set | 400 | 0 | 0 | 0 | 0 |
| sigh | quiet_set_44k | 400 | 0 | 0 | 0 | 0 |
| sigh | quiet_set_48k | 398 | 2 | 0 | 0 | 0 |
| sigh | small_room | 392 | 6 | 0 | 0 | 2 |
| sigh | noisy_room_cut_close | 391 | 6 | 0 | 0 | 3 |
| sigh | hall | 248 | 128 | 0 | 0 | 24 |
| sigh | loud_hiss | 400 | 0 | 0 | 0 | 0 |
| sigh | voices | 373 | 0 | 0 | 0 | 27 |
| sigh | rumble | 397 | 1 | 1 | 0 | 1 |
| sigh | passing_hiss | 400 | 0 | 0 | 0 | 0 |
| sigh_in_pause | quiet_set | 400 | 0 | 0 | 0 | 0 |
| sigh_in_pause | quiet_set_44k | 400 | 0 | 0 | 0 | 0 |
| sigh_in_pause | quiet_set_48k | 399 | 0 | 0 | 0 | 1 |
| sigh_in_pause | small_room | 390 | 5 | 0 | 0 | 5 |
| sigh_in_pause | noisy_room_cut_close | 389 | 6 | 2 | 0 | 3 |
| sigh_in_pause | hall | 218 | 136 | 1 | 0 | 45 |
| sigh_in_pause | loud_hiss | 393 | 4 | 1 | 0 | 2 |
| sigh_in_pause | voices | 307 | 2 | 0 | 0 | 91 |
| sigh_in_pause | rumble | 389 | 10 | 0 | 0 | 1 |
| sigh_in_pause | passing_hiss | 400 | 0 | 0 | 0 | 0 |
| sigh_in_long_pause | quiet_set | 400 | 0 | 0 | 0 | 0 |
| sigh_in_long_pause | quiet_set_44k | 400 | 0 | 0 | 0 | 0 |
| sigh_in_long_pause | quiet_set_48k | 400 | 0 | 0 | 0 | 0 |
| sigh_in_long_pause | small_room | 400 | 0 | 0 | 0 | 0 |
| sigh_in_long_pause | noisy_room_cut_close | 396 | 0 | 0 | 3 | 1 |
| sigh_in_long_pause | hall | 390 | 0 | 0 | 10 | 0 |
| sigh_in_long_pause | loud_hiss | 397 | 0 | 0 | 0 | 3 |
| sigh_in_long_pause | voices | 357 | 0 | 0 | 43 | 0 |
| sigh_in_long_pause | rumble | 398 | 0 | 0 | 1 | 1 |
| sigh_in_long_pause | passing_hiss | 400 | 0 | 0 | 0 | 0 |
| sigh_for_word | quiet_set | 394 | 0 | 5 | 1 | 0 |
| sigh_for_word | quiet_set_44k | 393 | 1 | 4 | 2 | 0 |
| sigh_for_word | quiet_set_48k | 393 | 0 | 5 | 2 | 0 |
| sigh_for_word | small_room | 378 | 1 | 9 | 7 | 5 |
| sigh_for_word | noisy_room_cut_close | 370 | 0 | 23 | 5 | 2 |
| sigh_for_word | hall | 355 | 1 | 15 | 25 | 4 |
| sigh_for_word | loud_hiss | 311 | 0 | 34 | 11 | 44 |
| sigh_for_word | voices | 377 | 4 | 15 | 3 | 1 |
| sigh_for_word | rumble | 332 | 0 | 15 | 7 | 46 |
| sigh_for_word | passing_hiss | 392 | 0 | 4 | 4 | 0 |
| soft_word_in_pause | quiet_set | 335 | 63 | 1 | 0 | 1 |
| soft_word_in_pause | quiet_set_44k | 350 | 47 | 1 | 0 | 2 |
| soft_word_in_pause | quiet_set_48k | 341 | 57 | 1 | 0 | 1 |
| soft_word_in_pause | small_room | 313 | 83 | 4 | 0 | 0 |
| soft_word_in_pause | noisy_room_cut_close | 298 | 95 | 4 | 0 | 3 |
| soft_word_in_pause | hall | 169 | 195 | 2 | 0 | 34 |
| soft_word_in_pause | loud_hiss | 253 | 137 | 5 | 0 | 5 |
| soft_word_in_pause | voices | 298 | 75 | 4 | 0 | 23 |
| soft_word_in_pause | rumble | 252 | 144 | 4 | 0 | 0 |
| soft_word_in_pause | passing_hiss | 329 | 64 | 1 | 0 | 6 |
| late_soft_word_in_pause | quiet_set | 276 | 0 | 0 | 0 | 124 |
| late_soft_word_in_pause | quiet_set_44k | 264 | 0 | 0 | 0 | 136 |
| late_soft_word_in_pause | quiet_set_48k | 269 | 0 | 0 | 1 | 130 |
| late_soft_word_in_pause | small_room | 192 | 0 | 0 | 0 | 208 |
| late_soft_word_in_pause | noisy_room_cut_close | 179 | 0 | 0 | 1 | 220 |
| late_soft_word_in_pause | hall | 228 | 3 | 8 | 7 | 154 |
| late_soft_word_in_pause | loud_hiss | 0 | 0 | 0 | 4 | 396 |
| late_soft_word_in_pause | voices | 242 | 0 | 0 | 9 | 149 |
| late_soft_word_in_pause | rumble | 2 | 0 | 1 | 0 | 397 |
| late_soft_word_in_pause | passing_hiss | 249 | 0 | 0 | 4 | 147 |
| sigh_for_end_word | quiet_set | 399 | 1 | 0 | 0 | 0 |
| sigh_for_end_word | quiet_set_44k | 399 | 1 | 0 | 0 | 0 |
| sigh_for_end_word | quiet_set_48k | 398 | 1 | 0 | 1 | 0 |
| sigh_for_end_word | small_room | 396 | 1 | 2 | 1 | 0 |
| sigh_for_end_word | noisy_room_cut_close | 384 | 0 | 3 | 4 | 9 |
| sigh_for_end_word | hall | 388 | 0 | 7 | 4 | 1 |
| sigh_for_end_word | loud_hiss | 347 | 1 | 0 | 14 | 38 |
| sigh_for_end_word | voices | 385 | 7 | 8 | 0 | 0 |
| sigh_for_end_word | rumble | 344 | 1 | 1 | 9 | 45 |
| sigh_for_end_word | passing_hiss | 397 | 0 | 1 | 2 | 0 |
| vowel_trails_off | quiet_set | 397 | 2 | 0 | 0 | 1 |
| vowel_trails_off | quiet_set_44k | 396 | 1 | 0 | 0 | 3 |
| vowel_trails_off | quiet_set_48k | 399 | 1 | 0 | 0 | 0 |
| vowel_trails_off | small_room | 379 | 15 | 1 | 0 | 5 |
| vowel_trails_off | noisy_room_cut_close | 356 | 21 | 10 | 0 | 13 |
| vowel_trails_off | hall | 219 | 129 | 7 | 0 | 45 |
| vowel_trails_off | loud_hiss | 182 | 38 | 41 | 0 | 139 |
| vowel_trails_off | voices | 221 | 8 | 15 | 0 | 156 |
| vowel_trails_off | rumble | 200 | 55 | 22 | 0 | 123 |
| vowel_trails_off | passing_hiss | 396 | 2 | 0 | 0 | 2 |
| word_trails_off | quiet_set | 393 | 4 | 0 | 0 | 3 |
| word_trails_off | quiet_set_44k | 388 | 6 | 0 | 0 | 6 |
| word_trails_off | quiet_set_48k | 384 | 4 | 0 | 0 | 12 |
| word_trails_off | small_room | 262 | 33 | 1 | 0 | 104 |
| word_trails_off | noisy_room_cut_close | 256 | 31 | 3 | 0 | 110 |
| word_trails_off | hall | 158 | 98 | 2 | 0 | 142 |
| word_trails_off | loud_hiss | 240 | 40 | 2 | 0 | 118 |
| word_trails_off | voices | 259 | 3 | 0 | 0 | 138 |
| word_trails_off | rumble | 258 | 32 | 0 | 0 | 110 |
| word_trails_off | passing_hiss | 388 | 6 | 1 | 0 | 5 |
| lingers_trailing_off | quiet_set | 396 | 0 | 0 | 4 | 0 |
| lingers_trailing_off | quiet_set_44k | 395 | 0 | 0 | 5 | 0 |
| lingers_trailing_off | quiet_set_48k | 396 | 0 | 0 | 4 | 0 |
| lingers_trailing_off | small_room | 384 | 0 | 0 | 11 | 5 |
| lingers_trailing_off | noisy_room_cut_close | 358 | 0 | 0 | 16 | 26 |
| lingers_trailing_off | hall | 352 | 0 | 0 | 41 | 7 |
| lingers_trailing_off | loud_hiss | 314 | 0 | 1 | 18 | 67 |
| lingers_trailing_off | voices | 288 | 0 | 0 | 93 | 19 |
| lingers_trailing_off | rumble | 304 | 0 | 1 | 31 | 64 |
| lingers_trailing_off | passing_hiss | 394 | 0 | 0 | 6 | 0 |
| shout | quiet_set | 399 | 1 | 0 | 0 | 0 |
| shout | quiet_set_44k | 390 | 5 | 0 | 0 | 5 |
| shout | quiet_set_48k | 399 | 0 | 0 | 0 | 1 |
| shout | small_room | 351 | 26 | 3 | 0 | 20 |
| shout | noisy_room_cut_close | 320 | 37 | 4 | 0 | 39 |
| shout | hall | 203 | 150 | 4 | 0 | 43 |
| shout | loud_hiss | 202 | 116 | 29 | 0 | 53 |
| shout | voices | 335 | 11 | 1 | 0 | 53 |
| shout | rumble | 238 | 111 | 13 | 0 | 38 |
| shout | passing_hiss | 398 | 1 | 0 | 0 | 1 |
| shout_and_sigh | quiet_set | 398 | 1 | 0 | 0 | 1 |
| shout_and_sigh | quiet_set_44k | 393 | 3 | 0 | 0 | 4 |
| shout_and_sigh | quiet_set_48k | 391 | 2 | 0 | 0 | 7 |
| shout_and_sigh | small_room | 347 | 25 | 3 | 0 | 25 |
| shout_and_sigh | noisy_room_cut_close | 319 | 36 | 4 | 0 | 41 |
| shout_and_sigh | hall | 203 | 138 | 3 | 0 | 56 |
| shout_and_sigh | loud_hiss | 208 | 112 | 25 | 0 | 55 |
| shout_and_sigh | voices | 322 | 12 | 0 | 0 | 66 |
| shout_and_sigh | rumble | 245 | 103 | 15 | 0 | 37 |
| shout_and_sigh | passing_hiss | 398 | 1 | 0 | 0 | 1 |
| shout_and_lone_word | quiet_set | 391 | 0 | 1 | 7 | 1 |
| shout_and_lone_word | quiet_set_44k | 390 | 2 | 2 | 6 | 0 |
| shout_and_lone_word | quiet_set_48k | 398 | 1 | 1 | 0 | 0 |
| shout_and_lone_word | small_room | 331 | 2 | 9 | 36 | 22 |
| shout_and_lone_word | noisy_room_cut_close | 300 | 2 | 21 | 44 | 33 |
| shout_and_lone_word | hall | 316 | 7 | 9 | 30 | 38 |
| shout_and_lone_word | loud_hiss | 152 | 2 | 24 | 82 | 140 |
| shout_and_lone_word | voices | 345 | 1 | 18 | 11 | 25 |
| shout_and_lone_word | rumble | 187 | 3 | 12 | 68 | 130 |
| shout_and_lone_word | passing_hiss | 393 | 0 | 1 | 5 | 1 |
| syllables | quiet_set | 400 | 0 | 0 | 0 | 0 |
| syllables | quiet_set_44k | 400 | 0 | 0 | 0 | 0 |
| syllables | quiet_set_48k | 400 | 0 | 0 | 0 | 0 |
| syllables | small_room | 395 | 3 | 0 | 0 | 2 |
| syllables | noisy_room_cut_close | 382 | 7 | 0 | 0 | 11 |
| syllables | hall | 209 | 179 | 0 | 0 | 12 |
| syllables | loud_hiss | 396 | 1 | 0 | 0 | 3 |
| syllables | voices | 383 | 0 | 0 | 0 | 17 |
| syllables | rumble | 395 | 3 | 1 | 0 | 1 |
| syllables | passing_hiss | 400 | 0 | 0 | 0 | 0 |
| extra_syllable | quiet_set | 373 | 2 | 13 | 12 | 0 |
| extra_syllable | quiet_set_44k | 369 | 1 | 20 | 9 | 1 |
| extra_syllable | quiet_set_48k | 371 | 1 | 20 | 6 | 2 |
| extra_syllable | small_room | 320 | 3 | 29 | 41 | 7 |
| extra_syllable | noisy_room_cut_close | 313 | 1 | 25 | 36 | 25 |
| extra_syllable | hall | 231 | 11 | 30 | 119 | 9 |
| extra_syllable | loud_hiss | 283 | 2 | 14 | 30 | 71 |
| extra_syllable | voices | 308 | 9 | 25 | 45 | 13 |
| extra_syllable | rumble | 264 | 1 | 4 | 39 | 92 |
| extra_syllable | passing_hiss | 370 | 2 | 16 | 12 | 0 |
