| trial | location | right | near | far | misnamed | wrong |
|-|-|-:|-:|-:|-:|-:|
| good | quiet_set | 400 | 0 | 0 | 0 | 0 |
| good | quiet_set_44k | 400 | 0 | 0 | 0 | 0 |
| good | quiet_set_48k | 399 | 1 | 0 | 0 | 0 |
| good | small_room | 394 | 3 | 0 | 0 | 3 |
| good | noisy_room_cut_close | 391 | 6 | 0 | 0 | 3 |
| good | hall | 252 | 126 | 0 | 0 | 22 |
| good | loud_hiss | 398 | 2 | 0 | 0 | 0 |
| good | voices | 386 | 1 | 0 | 0 | 13 |
| good | rumble | 397 | 1 | 0 | 0 | 2 |
| strays | quiet_set | 400 | 0 | 0 | 0 | 0 |
| strays | quiet_set_44k | 400 | 0 | 0 | 0 | 0 |
| strays | quiet_set_48k | 398 | 1 | 0 | 0 | 1 |
| strays | small_room | 387 | 5 | 0 | 0 | 8 |
| strays | noisy_room_cut_close | 391 | 6 | 0 | 0 | 3 |
| strays | hall | 200 | 92 | 0 | 0 | 108 |
| strays | loud_hiss | 400 | 0 | 0 | 0 | 0 |
| strays | voices | 327 | 0 | 0 | 0 | 73 |
| strays | rumble | 395 | 1 | 1 | 0 | 3 |
| lingering | quiet_set | 400 | 0 | 0 | 0 | 0 |
| lingering | quiet_set_44k | 400 | 0 | 0 | 0 | 0 |
| lingering | quiet_set_48k | 399 | 0 | 0 | 1 | 0 |
| lingering | small_room | 393 | 0 | 0 | 7 | 0 |
| lingering | noisy_room_cut_close | 389 | 0 | 0 | 5 | 6 |
| lingering | hall | 372 | 0 | 0 | 26 | 2 |
| lingering | loud_hiss | 397 | 0 | 0 | 1 | 2 |
| lingering | voices | 336 | 0 | 0 | 63 | 1 |
| lingering | rumble | 383 | 0 | 0 | 8 | 9 |
| pause | quiet_set | 400 | 0 | 0 | 0 | 0 |
| pause | quiet_set_44k | 398 | 0 | 0 | 2 | 0 |
| pause | quiet_set_48k | 399 | 0 | 0 | 1 | 0 |
| pause | small_room | 399 | 0 | 0 | 1 | 0 |
| pause | noisy_room_cut_close | 395 | 0 | 0 | 3 | 2 |
| pause | hall | 385 | 0 | 0 | 15 | 0 |
| pause | loud_hiss | 396 | 0 | 0 | 2 | 2 |
| pause | voices | 322 | 0 | 0 | 74 | 4 |
| pause | rumble | 398 | 0 | 0 | 1 | 1 |
| full_end_word | quiet_set | 398 | 2 | 0 | 0 | 0 |
| full_end_word | quiet_set_44k | 396 | 2 | 2 | 0 | 0 |
| full_end_word | quiet_set_48k | 397 | 1 | 2 | 0 | 0 |
| full_end_word | small_room | 398 | 0 | 1 | 1 | 0 |
| full_end_word | noisy_room_cut_close | 383 | 0 | 3 | 5 | 9 |
| full_end_word | hall | 385 | 0 | 6 | 7 | 2 |
| full_end_word | loud_hiss | 349 | 1 | 1 | 13 | 36 |
| full_end_word | voices | 393 | 1 | 5 | 0 | 1 |
| full_end_word | rumble | 342 | 1 | 0 | 13 | 44 |
| short_end_word | quiet_set | 329 | 0 | 1 | 11 | 59 |
| short_end_word | quiet_set_44k | 346 | 1 | 0 | 4 | 49 |
| short_end_word | quiet_set_48k | 341 | 1 | 0 | 6 | 52 |
| short_end_word | small_room | 327 | 1 | 2 | 17 | 53 |
| short_end_word | noisy_room_cut_close | 293 | 0 | 2 | 17 | 88 |
| short_end_word | hall | 280 | 2 | 2 | 37 | 79 |
| short_end_word | loud_hiss | 201 | 1 | 1 | 29 | 168 |
| short_end_word | voices | 273 | 1 | 5 | 16 | 105 |
| short_end_word | rumble | 193 | 1 | 2 | 22 | 182 |
| middle_word | quiet_set | 392 | 2 | 1 | 4 | 1 |
| middle_word | quiet_set_44k | 394 | 2 | 3 | 1 | 0 |
| middle_word | quiet_set_48k | 392 | 1 | 3 | 4 | 0 |
| middle_word | small_room | 376 | 6 | 6 | 12 | 0 |
| middle_word | noisy_room_cut_close | 322 | 11 | 23 | 44 | 0 |
| middle_word | hall | 364 | 3 | 10 | 22 | 1 |
| middle_word | loud_hiss | 250 | 22 | 32 | 95 | 1 |
| middle_word | voices | 387 | 2 | 7 | 4 | 0 |
| middle_word | rumble | 289 | 17 | 21 | 70 | 3 |
| swapped_word | quiet_set | 273 | 2 | 2 | 61 | 62 |
| swapped_word | quiet_set_44k | 336 | 2 | 1 | 27 | 34 |
| swapped_word | quiet_set_48k | 300 | 1 | 2 | 48 | 49 |
| swapped_word | small_room | 222 | 9 | 7 | 94 | 68 |
| swapped_word | noisy_room_cut_close | 143 | 17 | 17 | 134 | 89 |
| swapped_word | hall | 289 | 4 | 7 | 70 | 30 |
| swapped_word | loud_hiss | 55 | 7 | 9 | 213 | 116 |
| swapped_word | voices | 334 | 3 | 2 | 38 | 23 |
| swapped_word | rumble | 197 | 8 | 7 | 111 | 77 |
| other_line | quiet_set | 379 | 0 | 0 | 7 | 14 |
| other_line | quiet_set_44k | 394 | 0 | 0 | 1 | 5 |
| other_line | quiet_set_48k | 386 | 0 | 0 | 8 | 6 |
| other_line | small_room | 367 | 0 | 0 | 19 | 14 |
| other_line | noisy_room_cut_close | 337 | 0 | 0 | 44 | 19 |
| other_line | hall | 386 | 0 | 0 | 11 | 3 |
| other_line | loud_hiss | 311 | 0 | 0 | 64 | 25 |
| other_line | voices | 391 | 0 | 0 | 6 | 3 |
| other_line | rumble | 360 | 0 | 0 | 28 | 12 |
| soft_word | quiet_set | 366 | 22 | 0 | 0 | 12 |
| soft_word | quiet_set_44k | 358 | 26 | 3 | 0 | 13 |
| soft_word | quiet_set_48k | 367 | 25 | 1 | 0 | 7 |
| soft_word | small_room | 324 | 61 | 0 | 0 | 15 |
| soft_word | noisy_room_cut_close | 298 | 83 | 2 | 0 | 17 |
| soft_word | hall | 247 | 126 | 4 | 0 | 23 |
| soft_word | loud_hiss | 302 | 94 | 1 | 0 | 3 |
| soft_word | voices | 321 | 53 | 2 | 0 | 24 |
| soft_word | rumble | 308 | 88 | 1 | 0 | 3 |
| late_soft_word | quiet_set | 375 | 0 | 0 | 1 | 24 |
| late_soft_word | quiet_set_44k | 366 | 0 | 0 | 4 | 30 |
| late_soft_word | quiet_set_48k | 376 | 0 | 0 | 3 | 21 |
| late_soft_word | small_room | 340 | 0 | 0 | 1 | 59 |
| late_soft_word | noisy_room_cut_close | 265 | 0 | 2 | 5 | 128 |
| late_soft_word | hall | 326 | 0 | 1 | 11 | 62 |
| late_soft_word | loud_hiss | 17 | 0 | 0 | 3 | 380 |
| late_soft_word | voices | 281 | 0 | 0 | 9 | 110 |
| late_soft_word | rumble | 83 | 0 | 0 | 5 | 312 |
| short_words | quiet_set | 399 | 0 | 0 | 0 | 1 |
| short_words | quiet_set_44k | 400 | 0 | 0 | 0 | 0 |
| short_words | quiet_set_48k | 399 | 0 | 1 | 0 | 0 |
| short_words | small_room | 351 | 13 | 2 | 0 | 34 |
| short_words | noisy_room_cut_close | 324 | 20 | 4 | 0 | 52 |
| short_words | hall | 136 | 169 | 1 | 0 | 94 |
| short_words | loud_hiss | 361 | 21 | 1 | 0 | 17 |
| short_words | voices | 328 | 6 | 1 | 0 | 65 |
| short_words | rumble | 370 | 22 | 0 | 0 | 8 |
| word_in_long_line | quiet_set | 399 | 0 | 0 | 1 | 0 |
| word_in_long_line | quiet_set_44k | 397 | 0 | 1 | 2 | 0 |
| word_in_long_line | quiet_set_48k | 396 | 1 | 0 | 3 | 0 |
| word_in_long_line | small_room | 388 | 2 | 1 | 9 | 0 |
| word_in_long_line | noisy_room_cut_close | 351 | 3 | 7 | 39 | 0 |
| word_in_long_line | hall | 382 | 4 | 8 | 6 | 0 |
| word_in_long_line | loud_hiss | 245 | 9 | 5 | 138 | 3 |
| word_in_long_line | voices | 397 | 0 | 0 | 3 | 0 |
| word_in_long_line | rumble | 303 | 6 | 4 | 85 | 2 |
| slow_long_line | quiet_set | 400 | 0 | 0 | 0 | 0 |
| slow_long_line | quiet_set_44k | 398 | 0 | 0 | 0 | 2 |
| slow_long_line | quiet_set_48k | 398 | 0 | 0 | 0 | 2 |
| slow_long_line | small_room | 385 | 10 | 0 | 0 | 5 |
| slow_long_line | noisy_room_cut_close | 357 | 30 | 1 | 0 | 12 |
| slow_long_line | hall | 206 | 111 | 0 | 0 | 83 |
| slow_long_line | loud_hiss | 311 | 81 | 3 | 0 | 5 |
| slow_long_line | voices | 391 | 3 | 0 | 0 | 6 |
| slow_long_line | rumble | 310 | 69 | 3 | 0 | 18 |
| held_consonant | quiet_set | 385 | 0 | 0 | 4 | 11 |
| held_consonant | quiet_set_44k | 322 | 0 | 0 | 16 | 62 |
| held_consonant | quiet_set_48k | 314 | 0 | 0 | 16 | 70 |
| held_consonant | small_room | 257 | 0 | 0 | 26 | 117 |
| held_consonant | noisy_room_cut_close | 49 | 0 | 2 | 5 | 344 |
| held_consonant | hall | 304 | 0 | 1 | 23 | 72 |
| held_consonant | loud_hiss | 57 | 0 | 0 | 2 | 341 |
| held_consonant | voices | 204 | 0 | 0 | 84 | 112 |
| held_consonant | rumble | 139 | 0 | 0 | 3 | 258 |
