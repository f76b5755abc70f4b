| trial | location | right | near | far | misnamed | wrong |
|-|-|-:|-:|-:|-:|-:|
| good | quiet_set | 399 | 1 | 0 | 0 | 0 |
| good | quiet_set_44k | 400 | 0 | 0 | 0 | 0 |
| good | quiet_set_48k | 399 | 1 | 0 | 0 | 0 |
| good | small_room | 394 | 3 | 0 | 0 | 3 |
| good | noisy_room_cut_close | 391 | 6 | 0 | 0 | 3 |
| good | hall | 243 | 131 | 0 | 0 | 26 |
| good | loud_hiss | 398 | 2 | 0 | 0 | 0 |
| good | voices | 385 | 1 | 0 | 0 | 14 |
| good | rumble | 396 | 1 | 0 | 0 | 3 |
| strays | quiet_set | 400 | 0 | 0 | 0 | 0 |
| strays | quiet_set_44k | 400 | 0 | 0 | 0 | 0 |
| strays | quiet_set_48k | 399 | 0 | 0 | 0 | 1 |
| strays | small_room | 386 | 5 | 0 | 0 | 9 |
| strays | noisy_room_cut_close | 391 | 6 | 0 | 0 | 3 |
| strays | hall | 199 | 97 | 0 | 0 | 104 |
| strays | loud_hiss | 400 | 0 | 0 | 0 | 0 |
| strays | voices | 331 | 0 | 0 | 0 | 69 |
| strays | rumble | 397 | 1 | 1 | 0 | 1 |
| lingering | quiet_set | 400 | 0 | 0 | 0 | 0 |
| lingering | quiet_set_44k | 400 | 0 | 0 | 0 | 0 |
| lingering | quiet_set_48k | 399 | 0 | 0 | 1 | 0 |
| lingering | small_room | 392 | 0 | 0 | 8 | 0 |
| lingering | noisy_room_cut_close | 389 | 0 | 0 | 5 | 6 |
| lingering | hall | 375 | 0 | 0 | 24 | 1 |
| lingering | loud_hiss | 394 | 0 | 0 | 2 | 4 |
| lingering | voices | 336 | 0 | 0 | 63 | 1 |
| lingering | rumble | 383 | 0 | 0 | 9 | 8 |
| pause | quiet_set | 400 | 0 | 0 | 0 | 0 |
| pause | quiet_set_44k | 400 | 0 | 0 | 0 | 0 |
| pause | quiet_set_48k | 400 | 0 | 0 | 0 | 0 |
| pause | small_room | 398 | 0 | 0 | 2 | 0 |
| pause | noisy_room_cut_close | 395 | 0 | 0 | 3 | 2 |
| pause | hall | 384 | 0 | 0 | 16 | 0 |
| pause | loud_hiss | 397 | 0 | 0 | 2 | 1 |
| pause | voices | 337 | 0 | 0 | 59 | 4 |
| pause | rumble | 398 | 0 | 0 | 1 | 1 |
| full_end_word | quiet_set | 398 | 1 | 0 | 1 | 0 |
| full_end_word | quiet_set_44k | 398 | 1 | 0 | 1 | 0 |
| full_end_word | quiet_set_48k | 398 | 1 | 0 | 1 | 0 |
| full_end_word | small_room | 397 | 1 | 1 | 1 | 0 |
| full_end_word | noisy_room_cut_close | 383 | 0 | 3 | 5 | 9 |
| full_end_word | hall | 387 | 0 | 5 | 6 | 2 |
| full_end_word | loud_hiss | 349 | 1 | 1 | 13 | 36 |
| full_end_word | voices | 395 | 1 | 4 | 0 | 0 |
| full_end_word | rumble | 342 | 2 | 0 | 13 | 43 |
| short_end_word | quiet_set | 374 | 2 | 0 | 5 | 19 |
| short_end_word | quiet_set_44k | 378 | 1 | 0 | 1 | 20 |
| short_end_word | quiet_set_48k | 376 | 0 | 1 | 5 | 18 |
| short_end_word | small_room | 326 | 1 | 2 | 19 | 52 |
| short_end_word | noisy_room_cut_close | 293 | 0 | 2 | 20 | 85 |
| short_end_word | hall | 279 | 2 | 2 | 34 | 83 |
| short_end_word | loud_hiss | 199 | 0 | 1 | 33 | 167 |
| short_end_word | voices | 269 | 1 | 5 | 19 | 106 |
| short_end_word | rumble | 196 | 1 | 1 | 22 | 180 |
| middle_word | quiet_set | 395 | 1 | 1 | 2 | 1 |
| middle_word | quiet_set_44k | 397 | 1 | 1 | 1 | 0 |
| middle_word | quiet_set_48k | 394 | 1 | 0 | 5 | 0 |
| middle_word | small_room | 377 | 5 | 6 | 12 | 0 |
| middle_word | noisy_room_cut_close | 323 | 11 | 22 | 44 | 0 |
| middle_word | hall | 366 | 3 | 9 | 21 | 1 |
| middle_word | loud_hiss | 258 | 19 | 30 | 92 | 1 |
| middle_word | voices | 388 | 2 | 7 | 3 | 0 |
| middle_word | rumble | 288 | 19 | 20 | 70 | 3 |
| swapped_word | quiet_set | 275 | 2 | 1 | 58 | 64 |
| swapped_word | quiet_set_44k | 334 | 3 | 0 | 29 | 34 |
| swapped_word | quiet_set_48k | 302 | 2 | 1 | 46 | 49 |
| swapped_word | small_room | 224 | 9 | 6 | 93 | 68 |
| swapped_word | noisy_room_cut_close | 142 | 17 | 17 | 136 | 88 |
| swapped_word | hall | 289 | 5 | 8 | 69 | 29 |
| swapped_word | loud_hiss | 57 | 7 | 11 | 212 | 113 |
| swapped_word | voices | 337 | 3 | 2 | 34 | 24 |
| swapped_word | rumble | 196 | 8 | 9 | 108 | 79 |
| other_line | quiet_set | 379 | 0 | 0 | 10 | 11 |
| other_line | quiet_set_44k | 392 | 0 | 0 | 1 | 7 |
| other_line | quiet_set_48k | 389 | 0 | 0 | 7 | 4 |
| other_line | small_room | 367 | 0 | 0 | 19 | 14 |
| other_line | noisy_room_cut_close | 337 | 0 | 0 | 44 | 19 |
| other_line | hall | 386 | 0 | 0 | 11 | 3 |
| other_line | loud_hiss | 311 | 0 | 0 | 64 | 25 |
| other_line | voices | 392 | 0 | 0 | 5 | 3 |
| other_line | rumble | 359 | 0 | 0 | 28 | 13 |
| soft_word | quiet_set | 382 | 8 | 0 | 0 | 10 |
| soft_word | quiet_set_44k | 375 | 9 | 1 | 0 | 15 |
| soft_word | quiet_set_48k | 375 | 14 | 0 | 0 | 11 |
| soft_word | small_room | 330 | 53 | 0 | 0 | 17 |
| soft_word | noisy_room_cut_close | 298 | 82 | 2 | 0 | 18 |
| soft_word | hall | 249 | 124 | 3 | 0 | 24 |
| soft_word | loud_hiss | 304 | 92 | 1 | 0 | 3 |
| soft_word | voices | 319 | 53 | 2 | 0 | 26 |
| soft_word | rumble | 308 | 87 | 1 | 0 | 4 |
| late_soft_word | quiet_set | 396 | 0 | 0 | 1 | 3 |
| late_soft_word | quiet_set_44k | 388 | 0 | 0 | 5 | 7 |
| late_soft_word | quiet_set_48k | 393 | 0 | 0 | 3 | 4 |
| late_soft_word | small_room | 353 | 0 | 0 | 3 | 44 |
| late_soft_word | noisy_room_cut_close | 270 | 0 | 2 | 7 | 121 |
| late_soft_word | hall | 353 | 0 | 0 | 11 | 36 |
| late_soft_word | loud_hiss | 25 | 0 | 0 | 3 | 372 |
| late_soft_word | voices | 284 | 0 | 0 | 11 | 105 |
| late_soft_word | rumble | 88 | 0 | 0 | 6 | 306 |
| short_words | quiet_set | 400 | 0 | 0 | 0 | 0 |
| short_words | quiet_set_44k | 399 | 0 | 0 | 0 | 1 |
| short_words | quiet_set_48k | 399 | 0 | 0 | 0 | 1 |
| short_words | small_room | 348 | 14 | 0 | 0 | 38 |
| short_words | noisy_room_cut_close | 322 | 17 | 3 | 0 | 58 |
| short_words | hall | 141 | 171 | 1 | 0 | 87 |
| short_words | loud_hiss | 370 | 19 | 0 | 0 | 11 |
| short_words | voices | 329 | 0 | 1 | 0 | 70 |
| short_words | rumble | 374 | 20 | 0 | 0 | 6 |
| word_in_long_line | quiet_set | 398 | 0 | 0 | 2 | 0 |
| word_in_long_line | quiet_set_44k | 397 | 0 | 1 | 2 | 0 |
| word_in_long_line | quiet_set_48k | 396 | 0 | 1 | 3 | 0 |
| word_in_long_line | small_room | 388 | 2 | 1 | 9 | 0 |
| word_in_long_line | noisy_room_cut_close | 352 | 3 | 7 | 38 | 0 |
| word_in_long_line | hall | 381 | 4 | 8 | 7 | 0 |
| word_in_long_line | loud_hiss | 246 | 9 | 5 | 137 | 3 |
| word_in_long_line | voices | 397 | 0 | 0 | 3 | 0 |
| word_in_long_line | rumble | 298 | 6 | 5 | 88 | 3 |
| slow_long_line | quiet_set | 400 | 0 | 0 | 0 | 0 |
| slow_long_line | quiet_set_44k | 397 | 0 | 0 | 0 | 3 |
| slow_long_line | quiet_set_48k | 397 | 1 | 0 | 0 | 2 |
| slow_long_line | small_room | 386 | 10 | 0 | 0 | 4 |
| slow_long_line | noisy_room_cut_close | 357 | 30 | 1 | 0 | 12 |
| slow_long_line | hall | 203 | 109 | 0 | 0 | 88 |
| slow_long_line | loud_hiss | 312 | 80 | 3 | 0 | 5 |
| slow_long_line | voices | 391 | 3 | 0 | 0 | 6 |
| slow_long_line | rumble | 310 | 66 | 3 | 0 | 21 |
| held_consonant | quiet_set | 385 | 0 | 0 | 8 | 7 |
| held_consonant | quiet_set_44k | 328 | 0 | 0 | 14 | 58 |
| held_consonant | quiet_set_48k | 319 | 0 | 0 | 16 | 65 |
| held_consonant | small_room | 273 | 0 | 0 | 25 | 102 |
| held_consonant | noisy_room_cut_close | 48 | 0 | 2 | 6 | 344 |
| held_consonant | hall | 325 | 0 | 1 | 22 | 52 |
| held_consonant | loud_hiss | 56 | 0 | 0 | 2 | 342 |
| held_consonant | voices | 199 | 0 | 0 | 93 | 108 |
| held_consonant | rumble | 142 | 0 | 0 | 4 | 254 |
| claps | quiet_set | 399 | 0 | 0 | 0 | 1 |
| claps | quiet_set_44k | 399 | 0 | 0 | 0 | 1 |
| claps | quiet_set_48k | 395 | 1 | 0 | 0 | 4 |
| claps | small_room | 342 | 4 | 1 | 0 | 53 |
| claps | noisy_room_cut_close | 388 | 6 | 1 | 0 | 5 |
| claps | hall | 135 | 78 | 1 | 0 | 186 |
| claps | loud_hiss | 299 | 2 | 2 | 0 | 97 |
| claps | voices | 364 | 0 | 1 | 0 | 35 |
| claps | rumble | 388 | 1 | 1 | 0 | 10 |
| strays_in_pause | quiet_set | 400 | 0 | 0 | 0 | 0 |
| strays_in_pause | quiet_set_44k | 399 | 0 | 0 | 0 | 1 |
| strays_in_pause | quiet_set_48k | 400 | 0 | 0 | 0 | 0 |
| strays_in_pause | small_room | 389 | 8 | 0 | 0 | 3 |
| strays_in_pause | noisy_room_cut_close | 378 | 10 | 1 | 0 | 11 |
| strays_in_pause | hall | 198 | 139 | 0 | 0 | 63 |
| strays_in_pause | loud_hiss | 392 | 4 | 1 | 0 | 3 |
| strays_in_pause | voices | 289 | 0 | 0 | 0 | 111 |
| strays_in_pause | rumble | 387 | 11 | 1 | 0 | 1 |
| strays_in_long_pause | quiet_set | 400 | 0 | 0 | 0 | 0 |
| strays_in_long_pause | quiet_set_44k | 398 | 0 | 0 | 2 | 0 |
| strays_in_long_pause | quiet_set_48k | 400 | 0 | 0 | 0 | 0 |
| strays_in_long_pause | small_room | 395 | 0 | 0 | 5 | 0 |
| strays_in_long_pause | noisy_room_cut_close | 385 | 0 | 0 | 14 | 1 |
| strays_in_long_pause | hall | 358 | 0 | 0 | 42 | 0 |
| strays_in_long_pause | loud_hiss | 396 | 0 | 0 | 1 | 3 |
| strays_in_long_pause | voices | 314 | 0 | 0 | 86 | 0 |
| strays_in_long_pause | rumble | 396 | 0 | 0 | 3 | 1 |
| word_in_pause | quiet_set | 400 | 0 | 0 | 0 | 0 |
| word_in_pause | quiet_set_44k | 398 | 2 | 0 | 0 | 0 |
| word_in_pause | quiet_set_48k | 399 | 1 | 0 | 0 | 0 |
| word_in_pause | small_room | 386 | 8 | 0 | 0 | 6 |
| word_in_pause | noisy_room_cut_close | 376 | 15 | 0 | 0 | 9 |
| word_in_pause | hall | 187 | 163 | 1 | 0 | 49 |
| word_in_pause | loud_hiss | 389 | 10 | 0 | 0 | 1 |
| word_in_pause | voices | 388 | 0 | 0 | 0 | 12 |
| word_in_pause | rumble | 367 | 30 | 1 | 0 | 2 |
| late_word_in_pause | quiet_set | 400 | 0 | 0 | 0 | 0 |
| late_word_in_pause | quiet_set_44k | 400 | 0 | 0 | 0 | 0 |
| late_word_in_pause | quiet_set_48k | 400 | 0 | 0 | 0 | 0 |
| late_word_in_pause | small_room | 391 | 0 | 0 | 5 | 4 |
| late_word_in_pause | noisy_room_cut_close | 383 | 0 | 0 | 9 | 8 |
| late_word_in_pause | hall | 374 | 0 | 0 | 23 | 3 |
| late_word_in_pause | loud_hiss | 362 | 0 | 0 | 2 | 36 |
| late_word_in_pause | voices | 390 | 0 | 0 | 9 | 1 |
| late_word_in_pause | rumble | 350 | 0 | 1 | 1 | 48 |
| held_hum | quiet_set | 396 | 0 | 0 | 2 | 2 |
| held_hum | quiet_set_44k | 397 | 0 | 0 | 2 | 1 |
| held_hum | quiet_set_48k | 399 | 0 | 0 | 1 | 0 |
| held_hum | small_room | 333 | 0 | 0 | 1 | 66 |
| held_hum | noisy_room_cut_close | 26 | 0 | 2 | 7 | 365 |
| held_hum | hall | 264 | 0 | 1 | 13 | 122 |
| held_hum | loud_hiss | 20 | 0 | 0 | 1 | 379 |
| held_hum | voices | 30 | 0 | 0 | 117 | 253 |
| held_hum | rumble | 10 | 0 | 0 | 2 | 388 |
| end_syllable | quiet_set | 392 | 0 | 0 | 3 | 5 |
| end_syllable | quiet_set_44k | 393 | 0 | 0 | 4 | 3 |
| end_syllable | quiet_set_48k | 395 | 1 | 0 | 1 | 3 |
| end_syllable | small_room | 357 | 1 | 1 | 20 | 21 |
| end_syllable | noisy_room_cut_close | 310 | 1 | 5 | 21 | 63 |
| end_syllable | hall | 309 | 3 | 8 | 32 | 48 |
| end_syllable | loud_hiss | 199 | 0 | 1 | 39 | 161 |
| end_syllable | voices | 325 | 2 | 6 | 11 | 56 |
| end_syllable | rumble | 186 | 1 | 0 | 28 | 185 |
| softer_word | quiet_set | 395 | 4 | 0 | 0 | 1 |
| softer_word | quiet_set_44k | 396 | 2 | 0 | 0 | 2 |
| softer_word | quiet_set_48k | 396 | 3 | 0 | 0 | 1 |
| softer_word | small_room | 261 | 33 | 1 | 0 | 105 |
| softer_word | noisy_room_cut_close | 239 | 25 | 2 | 0 | 134 |
| softer_word | hall | 114 | 92 | 3 | 0 | 191 |
| softer_word | loud_hiss | 183 | 15 | 2 | 0 | 200 |
| softer_word | voices | 235 | 2 | 0 | 0 | 163 |
| softer_word | rumble | 198 | 9 | 2 | 0 | 191 |
| lingering_louder | quiet_set | 389 | 0 | 0 | 11 | 0 |
| lingering_louder | quiet_set_44k | 383 | 0 | 0 | 17 | 0 |
| lingering_louder | quiet_set_48k | 388 | 0 | 0 | 12 | 0 |
| lingering_louder | small_room | 255 | 0 | 0 | 144 | 1 |
| lingering_louder | noisy_room_cut_close | 224 | 0 | 1 | 171 | 4 |
| lingering_louder | hall | 198 | 0 | 0 | 200 | 2 |
| lingering_louder | loud_hiss | 145 | 0 | 0 | 231 | 24 |
| lingering_louder | voices | 122 | 0 | 0 | 276 | 2 |
| lingering_louder | rumble | 131 | 0 | 0 | 250 | 19 |
| knocks | quiet_set | 400 | 0 | 0 | 0 | 0 |
| knocks | quiet_set_44k | 400 | 0 | 0 | 0 | 0 |
| knocks | quiet_set_48k | 399 | 1 | 0 | 0 | 0 |
| knocks | small_room | 392 | 6 | 0 | 0 | 2 |
| knocks | noisy_room_cut_close | 391 | 6 | 0 | 0 | 3 |
| knocks | hall | 243 | 128 | 0 | 0 | 29 |
| knocks | loud_hiss | 399 | 0 | 0 | 0 | 1 |
| knocks | voices | 378 | 0 | 0 | 0 | 22 |
| knocks | rumble | 397 | 1 | 1 | 0 | 1 |
| knock_in_pause | quiet_set | 399 | 0 | 0 | 0 | 1 |
| knock_in_pause | quiet_set_44k | 400 | 0 | 0 | 0 | 0 |
| knock_in_pause | quiet_set_48k | 399 | 1 | 0 | 0 | 0 |
| knock_in_pause | small_room | 391 | 7 | 1 | 0 | 1 |
| knock_in_pause | noisy_room_cut_close | 383 | 12 | 2 | 0 | 3 |
| knock_in_pause | hall | 220 | 149 | 0 | 0 | 31 |
| knock_in_pause | loud_hiss | 393 | 2 | 3 | 0 | 2 |
| knock_in_pause | voices | 384 | 0 | 0 | 0 | 16 |
| knock_in_pause | rumble | 382 | 17 | 1 | 0 | 0 |
| knock_in_long_pause | quiet_set | 400 | 0 | 0 | 0 | 0 |
| knock_in_long_pause | quiet_set_44k | 400 | 0 | 0 | 0 | 0 |
| knock_in_long_pause | quiet_set_48k | 400 | 0 | 0 | 0 | 0 |
| knock_in_long_pause | small_room | 399 | 0 | 0 | 0 | 1 |
| knock_in_long_pause | noisy_room_cut_close | 395 | 0 | 0 | 3 | 2 |
| knock_in_long_pause | hall | 386 | 0 | 0 | 14 | 0 |
| knock_in_long_pause | loud_hiss | 396 | 0 | 0 | 2 | 2 |
| knock_in_long_pause | voices | 390 | 0 | 0 | 10 | 0 |
| knock_in_long_pause | rumble | 399 | 0 | 0 | 0 | 1 |
| knocks_for_word | quiet_set | 398 | 1 | 0 | 1 | 0 |
| knocks_for_word | quiet_set_44k | 398 | 1 | 1 | 0 | 0 |
| knocks_for_word | quiet_set_48k | 398 | 1 | 0 | 1 | 0 |
| knocks_for_word | small_room | 396 | 0 | 2 | 2 | 0 |
| knocks_for_word | noisy_room_cut_close | 383 | 0 | 3 | 5 | 9 |
| knocks_for_word | hall | 383 | 1 | 8 | 7 | 1 |
| knocks_for_word | loud_hiss | 348 | 1 | 0 | 16 | 35 |
| knocks_for_word | voices | 389 | 2 | 9 | 0 | 0 |
| knocks_for_word | rumble | 344 | 1 | 2 | 7 | 46 |
| sigh | quiet_set | 400 | 0 | 0 | 0 | 0 |
| sigh | quiet_set_44k | 400 | 0 | 0 | 0 | 0 |
| sigh | quiet_set_48k | 399 | 1 | 0 | 0 | 0 |
| sigh | small_room | 390 | 7 | 0 | 0 | 3 |
| sigh | noisy_room_cut_close | 391 | 6 | 0 | 0 | 3 |
| sigh | hall | 253 | 118 | 0 | 0 | 29 |
| sigh | loud_hiss | 400 | 0 | 0 | 0 | 0 |
| sigh | voices | 374 | 0 | 0 | 0 | 26 |
| sigh | rumble | 397 | 1 | 1 | 0 | 1 |
| sigh_in_pause | quiet_set | 400 | 0 | 0 | 0 | 0 |
| sigh_in_pause | quiet_set_44k | 400 | 0 | 0 | 0 | 0 |
| sigh_in_pause | quiet_set_48k | 400 | 0 | 0 | 0 | 0 |
| sigh_in_pause | small_room | 388 | 5 | 0 | 0 | 7 |
| sigh_in_pause | noisy_room_cut_close | 387 | 7 | 2 | 0 | 4 |
| sigh_in_pause | hall | 217 | 130 | 1 | 0 | 52 |
| sigh_in_pause | loud_hiss | 392 | 4 | 1 | 0 | 3 |
| sigh_in_pause | voices | 305 | 2 | 0 | 0 | 93 |
| sigh_in_pause | rumble | 390 | 9 | 0 | 0 | 1 |
| sigh_in_long_pause | quiet_set | 400 | 0 | 0 | 0 | 0 |
| sigh_in_long_pause | quiet_set_44k | 399 | 0 | 0 | 1 | 0 |
| sigh_in_long_pause | quiet_set_48k | 399 | 0 | 0 | 0 | 1 |
| sigh_in_long_pause | small_room | 400 | 0 | 0 | 0 | 0 |
| sigh_in_long_pause | noisy_room_cut_close | 393 | 0 | 0 | 6 | 1 |
| sigh_in_long_pause | hall | 384 | 0 | 0 | 16 | 0 |
| sigh_in_long_pause | loud_hiss | 397 | 0 | 0 | 0 | 3 |
| sigh_in_long_pause | voices | 355 | 0 | 0 | 45 | 0 |
| sigh_in_long_pause | rumble | 398 | 0 | 0 | 1 | 1 |
| sigh_for_word | quiet_set | 394 | 0 | 5 | 1 | 0 |
| sigh_for_word | quiet_set_44k | 392 | 1 | 5 | 2 | 0 |
| sigh_for_word | quiet_set_48k | 393 | 0 | 5 | 2 | 0 |
| sigh_for_word | small_room | 377 | 1 | 9 | 8 | 5 |
| sigh_for_word | noisy_room_cut_close | 369 | 0 | 23 | 6 | 2 |
| sigh_for_word | hall | 356 | 2 | 15 | 23 | 4 |
| sigh_for_word | loud_hiss | 312 | 0 | 32 | 10 | 46 |
| sigh_for_word | voices | 375 | 6 | 15 | 3 | 1 |
| sigh_for_word | rumble | 333 | 0 | 15 | 7 | 45 |
| soft_word_in_pause | quiet_set | 335 | 63 | 1 | 0 | 1 |
| soft_word_in_pause | quiet_set_44k | 348 | 48 | 1 | 0 | 3 |
| soft_word_in_pause | quiet_set_48k | 339 | 58 | 1 | 0 | 2 |
| soft_word_in_pause | small_room | 310 | 85 | 4 | 0 | 1 |
| soft_word_in_pause | noisy_room_cut_close | 298 | 94 | 4 | 0 | 4 |
| soft_word_in_pause | hall | 166 | 194 | 2 | 0 | 38 |
| soft_word_in_pause | loud_hiss | 252 | 138 | 4 | 0 | 6 |
| soft_word_in_pause | voices | 294 | 76 | 5 | 0 | 25 |
| soft_word_in_pause | rumble | 252 | 144 | 3 | 0 | 1 |
| late_soft_word_in_pause | quiet_set | 276 | 0 | 0 | 0 | 124 |
| late_soft_word_in_pause | quiet_set_44k | 262 | 0 | 0 | 1 | 137 |
| late_soft_word_in_pause | quiet_set_48k | 266 | 0 | 0 | 0 | 134 |
| late_soft_word_in_pause | small_room | 191 | 0 | 0 | 2 | 207 |
| late_soft_word_in_pause | noisy_room_cut_close | 179 | 0 | 0 | 4 | 217 |
| late_soft_word_in_pause | hall | 226 | 3 | 8 | 10 | 153 |
| late_soft_word_in_pause | loud_hiss | 0 | 0 | 0 | 4 | 396 |
| late_soft_word_in_pause | voices | 246 | 0 | 0 | 8 | 146 |
| late_soft_word_in_pause | rumble | 2 | 0 | 1 | 1 | 396 |
| sigh_for_end_word | quiet_set | 399 | 1 | 0 | 0 | 0 |
| sigh_for_end_word | quiet_set_44k | 398 | 1 | 1 | 0 | 0 |
| sigh_for_end_word | quiet_set_48k | 398 | 1 | 0 | 1 | 0 |
| sigh_for_end_word | small_room | 395 | 1 | 2 | 2 | 0 |
| sigh_for_end_word | noisy_room_cut_close | 383 | 0 | 3 | 5 | 9 |
| sigh_for_end_word | hall | 386 | 0 | 7 | 6 | 1 |
| sigh_for_end_word | loud_hiss | 347 | 1 | 0 | 15 | 37 |
| sigh_for_end_word | voices | 386 | 5 | 8 | 0 | 1 |
| sigh_for_end_word | rumble | 344 | 1 | 2 | 9 | 44 |
