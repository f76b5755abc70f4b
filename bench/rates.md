| trial | location | right | near | far | misnamed | wrong |
|-|-|-:|-:|-:|-:|-:|
| good | quiet_set | 400 | 0 | 0 | 0 | 0 |
| good | small_room | 394 | 4 | 0 | 0 | 2 |
| good | noisy_room_cut_close | 393 | 5 | 0 | 0 | 2 |
| good | hall | 247 | 131 | 0 | 0 | 22 |
| good | loud_hiss | 393 | 5 | 1 | 0 | 1 |
| good | voices | 386 | 1 | 0 | 0 | 13 |
| good | rumble | 388 | 8 | 1 | 0 | 3 |
| strays | quiet_set | 400 | 0 | 0 | 0 | 0 |
| strays | small_room | 387 | 6 | 0 | 0 | 7 |
| strays | noisy_room_cut_close | 393 | 5 | 0 | 0 | 2 |
| strays | hall | 201 | 93 | 0 | 0 | 106 |
| strays | loud_hiss | 396 | 2 | 1 | 0 | 1 |
| strays | voices | 328 | 0 | 0 | 0 | 72 |
| strays | rumble | 388 | 8 | 1 | 0 | 3 |
| lingering | quiet_set | 400 | 0 | 0 | 0 | 0 |
| lingering | small_room | 395 | 0 | 0 | 5 | 0 |
| lingering | noisy_room_cut_close | 376 | 0 | 0 | 5 | 19 |
| lingering | hall | 379 | 0 | 0 | 18 | 3 |
| lingering | loud_hiss | 352 | 0 | 0 | 1 | 47 |
| lingering | voices | 348 | 0 | 0 | 51 | 1 |
| lingering | rumble | 327 | 0 | 0 | 8 | 65 |
| pause | quiet_set | 400 | 0 | 0 | 0 | 0 |
| pause | small_room | 399 | 0 | 0 | 1 | 0 |
| pause | noisy_room_cut_close | 395 | 0 | 0 | 3 | 2 |
| pause | hall | 384 | 0 | 0 | 16 | 0 |
| pause | loud_hiss | 396 | 0 | 0 | 2 | 2 |
| pause | voices | 324 | 0 | 0 | 72 | 4 |
| pause | rumble | 398 | 0 | 0 | 1 | 1 |
| full_end_word | quiet_set | 398 | 2 | 0 | 0 | 0 |
| full_end_word | small_room | 395 | 0 | 2 | 3 | 0 |
| full_end_word | noisy_room_cut_close | 383 | 0 | 3 | 3 | 11 |
| full_end_word | hall | 383 | 0 | 8 | 7 | 2 |
| full_end_word | loud_hiss | 349 | 1 | 1 | 7 | 42 |
| full_end_word | voices | 394 | 1 | 4 | 0 | 1 |
| full_end_word | rumble | 342 | 1 | 0 | 9 | 48 |
| short_end_word | quiet_set | 329 | 0 | 1 | 11 | 59 |
| short_end_word | small_room | 327 | 1 | 2 | 17 | 53 |
| short_end_word | noisy_room_cut_close | 293 | 0 | 2 | 14 | 91 |
| short_end_word | hall | 280 | 2 | 2 | 37 | 79 |
| short_end_word | loud_hiss | 201 | 1 | 1 | 23 | 174 |
| short_end_word | voices | 273 | 1 | 5 | 16 | 105 |
| short_end_word | rumble | 193 | 1 | 2 | 15 | 189 |
| middle_word | quiet_set | 391 | 2 | 2 | 4 | 1 |
| middle_word | small_room | 375 | 6 | 6 | 13 | 0 |
| middle_word | noisy_room_cut_close | 322 | 12 | 22 | 44 | 0 |
| middle_word | hall | 357 | 4 | 8 | 30 | 1 |
| middle_word | loud_hiss | 250 | 22 | 33 | 92 | 3 |
| middle_word | voices | 387 | 2 | 7 | 4 | 0 |
| middle_word | rumble | 289 | 17 | 23 | 62 | 9 |
| swapped_word | quiet_set | 196 | 58 | 9 | 74 | 63 |
| swapped_word | small_room | 161 | 32 | 23 | 116 | 68 |
| swapped_word | noisy_room_cut_close | 99 | 28 | 31 | 151 | 91 |
| swapped_word | hall | 211 | 35 | 31 | 93 | 30 |
| swapped_word | loud_hiss | 42 | 7 | 15 | 219 | 117 |
| swapped_word | voices | 252 | 51 | 23 | 51 | 23 |
| swapped_word | rumble | 148 | 33 | 19 | 118 | 82 |
| other_line | quiet_set | 290 | 87 | 1 | 8 | 14 |
| other_line | small_room | 261 | 100 | 6 | 19 | 14 |
| other_line | noisy_room_cut_close | 300 | 32 | 2 | 48 | 18 |
| other_line | hall | 282 | 68 | 36 | 11 | 3 |
| other_line | loud_hiss | 251 | 58 | 0 | 64 | 27 |
| other_line | voices | 305 | 71 | 15 | 6 | 3 |
| other_line | rumble | 299 | 58 | 3 | 28 | 12 |
| soft_word | quiet_set | 365 | 23 | 0 | 0 | 12 |
| soft_word | small_room | 324 | 61 | 0 | 0 | 15 |
| soft_word | noisy_room_cut_close | 298 | 81 | 2 | 0 | 19 |
| soft_word | hall | 247 | 127 | 3 | 0 | 23 |
| soft_word | loud_hiss | 291 | 103 | 1 | 0 | 5 |
| soft_word | voices | 322 | 53 | 2 | 0 | 23 |
| soft_word | rumble | 284 | 111 | 2 | 0 | 3 |
| late_soft_word | quiet_set | 375 | 0 | 0 | 1 | 24 |
| late_soft_word | small_room | 338 | 0 | 0 | 1 | 61 |
| late_soft_word | noisy_room_cut_close | 262 | 0 | 2 | 6 | 130 |
| late_soft_word | hall | 326 | 0 | 1 | 11 | 62 |
| late_soft_word | loud_hiss | 17 | 0 | 0 | 4 | 379 |
| late_soft_word | voices | 281 | 0 | 0 | 6 | 113 |
| late_soft_word | rumble | 83 | 0 | 0 | 5 | 312 |
