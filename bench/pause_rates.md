| trial | location | studio | right | near | far | misnamed | wrong | takes a word | loose |
|-|-|-|-:|-:|-:|-:|-:|-:|-:|
| well_off | quiet_set | silent | 400 | 0 | 0 | 0 | 0 | 0 | 0 |
| well_off | quiet_set_44k | silent | 400 | 0 | 0 | 0 | 0 | 0 | 0 |
| well_off | quiet_set_48k | silent | 400 | 0 | 0 | 0 | 0 | 0 | 0 |
| well_off | small_room | silent | 387 | 9 | 2 | 0 | 2 | 0 | 2 |
| well_off | noisy_room_cut_close | silent | 383 | 10 | 2 | 0 | 5 | 0 | 2 |
| well_off | hall | silent | 210 | 159 | 0 | 0 | 31 | 0 | 1 |
| well_off | loud_hiss | silent | 390 | 3 | 4 | 0 | 3 | 0 | 5 |
| well_off | voices | silent | 395 | 0 | 0 | 0 | 5 | 0 | 1 |
| well_off | rumble | silent | 388 | 7 | 2 | 0 | 3 | 0 | 4 |
| well_off | quiet_set | hiss_60 | 400 | 0 | 0 | 0 | 0 | 0 | 0 |
| well_off | quiet_set | hiss_40 | 400 | 0 | 0 | 0 | 0 | 2 | 0 |
| well_off | quiet_set | hiss_30 | 378 | 0 | 0 | 0 | 22 | 0 | 378 |
| well_off | quiet_set | hiss_20 | 111 | 3 | 0 | 0 | 286 | 0 | 114 |
| well_off | quiet_set | live_room | 379 | 3 | 0 | 0 | 18 | 0 | 382 |
| well_off | quiet_set | live_hall | 245 | 92 | 0 | 0 | 63 | 0 | 337 |
| strays | quiet_set | silent | 400 | 0 | 0 | 0 | 0 | 2 | 5 |
| strays | quiet_set_44k | silent | 398 | 1 | 0 | 0 | 1 | 3 | 3 |
| strays | quiet_set_48k | silent | 400 | 0 | 0 | 0 | 0 | 2 | 3 |
| strays | small_room | silent | 387 | 8 | 1 | 0 | 4 | 2 | 7 |
| strays | noisy_room_cut_close | silent | 383 | 9 | 1 | 0 | 7 | 2 | 11 |
| strays | hall | silent | 217 | 143 | 0 | 0 | 40 | 2 | 11 |
| strays | loud_hiss | silent | 389 | 4 | 4 | 0 | 3 | 2 | 67 |
| strays | voices | silent | 382 | 1 | 2 | 0 | 15 | 2 | 14 |
| strays | rumble | silent | 390 | 6 | 2 | 0 | 2 | 2 | 34 |
| strays | quiet_set | hiss_60 | 400 | 0 | 0 | 0 | 0 | 2 | 5 |
| strays | quiet_set | hiss_40 | 400 | 0 | 0 | 0 | 0 | 3 | 6 |
| strays | quiet_set | hiss_30 | 399 | 1 | 0 | 0 | 0 | 0 | 400 |
| strays | quiet_set | hiss_20 | 94 | 2 | 1 | 0 | 303 | 0 | 97 |
| strays | quiet_set | live_room | 377 | 6 | 1 | 0 | 16 | 2 | 379 |
| strays | quiet_set | live_hall | 193 | 114 | 0 | 0 | 93 | 0 | 307 |
| sigh | quiet_set | silent | 399 | 0 | 0 | 0 | 1 | 5 | 29 |
| sigh | quiet_set_44k | silent | 399 | 1 | 0 | 0 | 0 | 4 | 30 |
| sigh | quiet_set_48k | silent | 400 | 0 | 0 | 0 | 0 | 2 | 33 |
| sigh | small_room | silent | 387 | 10 | 1 | 0 | 2 | 5 | 36 |
| sigh | noisy_room_cut_close | silent | 386 | 8 | 1 | 0 | 5 | 5 | 31 |
| sigh | hall | silent | 212 | 147 | 0 | 0 | 41 | 4 | 41 |
| sigh | loud_hiss | silent | 390 | 4 | 3 | 0 | 3 | 5 | 34 |
| sigh | voices | silent | 352 | 1 | 0 | 0 | 47 | 2 | 41 |
| sigh | rumble | silent | 391 | 6 | 1 | 0 | 2 | 5 | 32 |
| sigh | quiet_set | hiss_60 | 399 | 0 | 0 | 0 | 1 | 6 | 26 |
| sigh | quiet_set | hiss_40 | 400 | 0 | 0 | 0 | 0 | 6 | 27 |
| sigh | quiet_set | hiss_30 | 365 | 1 | 0 | 0 | 34 | 0 | 366 |
| sigh | quiet_set | hiss_20 | 94 | 2 | 0 | 0 | 304 | 0 | 96 |
| sigh | quiet_set | live_room | 380 | 5 | 1 | 0 | 14 | 17 | 373 |
| sigh | quiet_set | live_hall | 243 | 107 | 0 | 0 | 50 | 17 | 349 |
| soft_beside | quiet_set | silent | 394 | 4 | 0 | 0 | 2 | 0 | 0 |
| soft_beside | quiet_set_44k | silent | 390 | 3 | 0 | 0 | 7 | 2 | 0 |
| soft_beside | quiet_set_48k | silent | 393 | 4 | 0 | 0 | 3 | 1 | 0 |
| soft_beside | small_room | silent | 373 | 20 | 0 | 0 | 7 | 0 | 0 |
| soft_beside | noisy_room_cut_close | silent | 368 | 22 | 1 | 0 | 9 | 0 | 1 |
| soft_beside | hall | silent | 211 | 157 | 0 | 0 | 32 | 0 | 0 |
| soft_beside | loud_hiss | silent | 324 | 65 | 3 | 0 | 8 | 0 | 4 |
| soft_beside | voices | silent | 361 | 10 | 2 | 0 | 27 | 0 | 0 |
| soft_beside | rumble | silent | 327 | 59 | 4 | 0 | 10 | 0 | 4 |
| soft_beside | quiet_set | hiss_60 | 394 | 4 | 0 | 0 | 2 | 0 | 0 |
| soft_beside | quiet_set | hiss_40 | 392 | 4 | 0 | 0 | 4 | 6 | 297 |
| soft_beside | quiet_set | hiss_30 | 369 | 9 | 0 | 0 | 22 | 0 | 376 |
| soft_beside | quiet_set | hiss_20 | 100 | 13 | 0 | 0 | 287 | 0 | 113 |
| soft_beside | quiet_set | live_room | 381 | 6 | 0 | 0 | 13 | 2 | 386 |
| soft_beside | quiet_set | live_hall | 231 | 116 | 2 | 0 | 51 | 1 | 342 |
| soft_inside | quiet_set | silent | 385 | 10 | 5 | 0 | 0 | 0 | 0 |
| soft_inside | quiet_set_44k | silent | 373 | 10 | 13 | 0 | 4 | 0 | 1 |
| soft_inside | quiet_set_48k | silent | 383 | 7 | 8 | 0 | 2 | 0 | 1 |
| soft_inside | small_room | silent | 349 | 26 | 24 | 0 | 1 | 0 | 3 |
| soft_inside | noisy_room_cut_close | silent | 334 | 30 | 32 | 0 | 4 | 0 | 5 |
| soft_inside | hall | silent | 192 | 152 | 16 | 0 | 40 | 3 | 1 |
| soft_inside | loud_hiss | silent | 204 | 70 | 121 | 0 | 5 | 0 | 2 |
| soft_inside | voices | silent | 324 | 23 | 21 | 0 | 32 | 0 | 0 |
| soft_inside | rumble | silent | 220 | 66 | 114 | 0 | 0 | 0 | 1 |
| soft_inside | quiet_set | hiss_60 | 385 | 10 | 5 | 0 | 0 | 2 | 3 |
| soft_inside | quiet_set | hiss_40 | 385 | 8 | 5 | 0 | 2 | 2 | 298 |
| soft_inside | quiet_set | hiss_30 | 341 | 7 | 5 | 0 | 47 | 0 | 353 |
| soft_inside | quiet_set | hiss_20 | 25 | 7 | 2 | 0 | 366 | 0 | 34 |
| soft_inside | quiet_set | live_room | 320 | 25 | 21 | 0 | 34 | 10 | 366 |
| soft_inside | quiet_set | live_hall | 169 | 95 | 24 | 0 | 112 | 13 | 288 |
| lingering | quiet_set | silent | 397 | 0 | 0 | 3 | 0 | 0 | 0 |
| lingering | quiet_set_44k | silent | 388 | 0 | 0 | 6 | 6 | 2 | 0 |
| lingering | quiet_set_48k | silent | 388 | 0 | 0 | 7 | 5 | 2 | 0 |
| lingering | small_room | silent | 382 | 0 | 0 | 18 | 0 | 0 | 0 |
| lingering | noisy_room_cut_close | silent | 360 | 0 | 0 | 5 | 35 | 0 | 0 |
| lingering | hall | silent | 357 | 0 | 0 | 42 | 1 | 0 | 0 |
| lingering | loud_hiss | silent | 314 | 0 | 0 | 6 | 80 | 0 | 2 |
| lingering | voices | silent | 338 | 0 | 0 | 59 | 3 | 0 | 0 |
| lingering | rumble | silent | 338 | 0 | 0 | 9 | 53 | 0 | 1 |
| lingering | quiet_set | hiss_60 | 397 | 0 | 0 | 3 | 0 | 0 | 0 |
| lingering | quiet_set | hiss_40 | 397 | 0 | 0 | 3 | 0 | 0 | 0 |
| lingering | quiet_set | hiss_30 | 395 | 0 | 0 | 5 | 0 | 0 | 0 |
| lingering | quiet_set | hiss_20 | 316 | 0 | 0 | 84 | 0 | 0 | 0 |
| lingering | quiet_set | live_room | 383 | 0 | 0 | 9 | 8 | 3 | 6 |
| lingering | quiet_set | live_hall | 355 | 0 | 0 | 45 | 0 | 0 | 0 |
| too_far_off | quiet_set | silent | 400 | 0 | 0 | 0 | 0 | 0 | 0 |
| too_far_off | quiet_set_44k | silent | 400 | 0 | 0 | 0 | 0 | 0 | 0 |
| too_far_off | quiet_set_48k | silent | 400 | 0 | 0 | 0 | 0 | 0 | 0 |
| too_far_off | small_room | silent | 399 | 0 | 0 | 0 | 1 | 0 | 1 |
| too_far_off | noisy_room_cut_close | silent | 396 | 0 | 0 | 3 | 1 | 0 | 1 |
| too_far_off | hall | silent | 385 | 0 | 0 | 15 | 0 | 0 | 0 |
| too_far_off | loud_hiss | silent | 393 | 0 | 0 | 6 | 1 | 0 | 1 |
| too_far_off | voices | silent | 376 | 0 | 0 | 24 | 0 | 0 | 0 |
| too_far_off | rumble | silent | 397 | 0 | 0 | 2 | 1 | 0 | 1 |
| too_far_off | quiet_set | hiss_60 | 400 | 0 | 0 | 0 | 0 | 0 | 0 |
| too_far_off | quiet_set | hiss_40 | 400 | 0 | 0 | 0 | 0 | 0 | 0 |
| too_far_off | quiet_set | hiss_30 | 400 | 0 | 0 | 0 | 0 | 0 | 0 |
| too_far_off | quiet_set | hiss_20 | 199 | 0 | 0 | 200 | 1 | 0 | 1 |
| too_far_off | quiet_set | live_room | 398 | 0 | 0 | 1 | 1 | 0 | 1 |
| too_far_off | quiet_set | live_hall | 388 | 0 | 0 | 12 | 0 | 0 | 0 |
| retake_only | quiet_set | silent | 387 | 12 | 0 | 0 | 1 | 0 | 0 |
| retake_only | quiet_set_44k | silent | 391 | 8 | 0 | 0 | 1 | 0 | 0 |
| retake_only | quiet_set_48k | silent | 389 | 8 | 0 | 0 | 3 | 0 | 0 |
| retake_only | small_room | silent | 372 | 25 | 0 | 0 | 3 | 0 | 0 |
| retake_only | noisy_room_cut_close | silent | 355 | 29 | 1 | 0 | 15 | 0 | 0 |
| retake_only | hall | silent | 218 | 143 | 1 | 0 | 38 | 0 | 0 |
| retake_only | loud_hiss | silent | 381 | 13 | 3 | 0 | 3 | 0 | 4 |
| retake_only | voices | silent | 355 | 28 | 0 | 0 | 17 | 0 | 0 |
| retake_only | rumble | silent | 369 | 24 | 2 | 0 | 5 | 0 | 4 |
| retake_only | quiet_set | hiss_60 | 389 | 10 | 0 | 0 | 1 | 0 | 0 |
| retake_only | quiet_set | hiss_40 | 390 | 9 | 0 | 0 | 1 | 3 | 1 |
| retake_only | quiet_set | hiss_30 | 12 | 3 | 0 | 0 | 385 | 0 | 15 |
| retake_only | quiet_set | hiss_20 | 0 | 0 | 0 | 0 | 400 | 0 | 0 |
| retake_only | quiet_set | live_room | 17 | 13 | 0 | 0 | 370 | 0 | 30 |
| retake_only | quiet_set | live_hall | 6 | 12 | 0 | 0 | 382 | 1 | 18 |
| original_only | quiet_set | silent | 398 | 0 | 0 | 0 | 2 | 0 | 0 |
| original_only | quiet_set_44k | silent | 398 | 0 | 0 | 1 | 1 | 0 | 0 |
| original_only | quiet_set_48k | silent | 395 | 0 | 0 | 1 | 4 | 0 | 1 |
| original_only | small_room | silent | 395 | 0 | 0 | 3 | 2 | 0 | 0 |
| original_only | noisy_room_cut_close | silent | 394 | 0 | 0 | 3 | 3 | 0 | 0 |
| original_only | hall | silent | 385 | 0 | 0 | 13 | 2 | 0 | 0 |
| original_only | loud_hiss | silent | 397 | 0 | 0 | 1 | 2 | 0 | 0 |
| original_only | voices | silent | 250 | 0 | 0 | 146 | 4 | 0 | 0 |
| original_only | rumble | silent | 397 | 0 | 0 | 1 | 2 | 0 | 0 |
| original_only | quiet_set | hiss_60 | 396 | 0 | 0 | 0 | 4 | 0 | 0 |
| original_only | quiet_set | hiss_40 | 383 | 0 | 0 | 0 | 17 | 3 | 0 |
| original_only | quiet_set | hiss_30 | 399 | 0 | 0 | 1 | 0 | 0 | 0 |
| original_only | quiet_set | hiss_20 | 400 | 0 | 0 | 0 | 0 | 0 | 0 |
| original_only | quiet_set | live_room | 400 | 0 | 0 | 0 | 0 | 0 | 0 |
| original_only | quiet_set | live_hall | 391 | 0 | 0 | 9 | 0 | 0 | 0 |
| brief | quiet_set | silent | 400 | 0 | 0 | 0 | 0 | 0 | 3 |
| brief | quiet_set_44k | silent | 400 | 0 | 0 | 0 | 0 | 0 | 1 |
| brief | quiet_set_48k | silent | 400 | 0 | 0 | 0 | 0 | 0 | 2 |
| brief | small_room | silent | 388 | 10 | 1 | 0 | 1 | 0 | 28 |
| brief | noisy_room_cut_close | silent | 388 | 8 | 2 | 0 | 2 | 0 | 24 |
| brief | hall | silent | 217 | 149 | 0 | 0 | 34 | 0 | 43 |
| brief | loud_hiss | silent | 387 | 7 | 3 | 0 | 3 | 0 | 13 |
| brief | voices | silent | 392 | 3 | 0 | 0 | 5 | 0 | 5 |
| brief | rumble | silent | 382 | 13 | 2 | 0 | 3 | 0 | 13 |
| brief | quiet_set | hiss_60 | 400 | 0 | 0 | 0 | 0 | 0 | 2 |
| brief | quiet_set | hiss_40 | 398 | 0 | 0 | 0 | 2 | 4 | 9 |
| brief | quiet_set | hiss_30 | 118 | 3 | 0 | 0 | 279 | 0 | 121 |
| brief | quiet_set | hiss_20 | 117 | 2 | 0 | 0 | 281 | 0 | 119 |
| brief | quiet_set | live_room | 103 | 11 | 0 | 0 | 286 | 1 | 111 |
| brief | quiet_set | live_hall | 58 | 18 | 0 | 0 | 324 | 1 | 76 |
| borderline | quiet_set | silent | 400 | 0 | 0 | 0 | 0 | 0 | 0 |
| borderline | quiet_set_44k | silent | 399 | 1 | 0 | 0 | 0 | 0 | 0 |
| borderline | quiet_set_48k | silent | 400 | 0 | 0 | 0 | 0 | 0 | 0 |
| borderline | small_room | silent | 394 | 6 | 0 | 0 | 0 | 0 | 1 |
| borderline | noisy_room_cut_close | silent | 393 | 5 | 0 | 0 | 2 | 0 | 5 |
| borderline | hall | silent | 222 | 146 | 0 | 0 | 32 | 0 | 1 |
| borderline | loud_hiss | silent | 394 | 3 | 0 | 0 | 3 | 0 | 8 |
| borderline | voices | silent | 392 | 2 | 0 | 0 | 6 | 0 | 2 |
| borderline | rumble | silent | 389 | 8 | 0 | 0 | 3 | 0 | 7 |
| borderline | quiet_set | hiss_60 | 400 | 0 | 0 | 0 | 0 | 0 | 1 |
| borderline | quiet_set | hiss_40 | 400 | 0 | 0 | 0 | 0 | 6 | 9 |
| borderline | quiet_set | hiss_30 | 400 | 0 | 0 | 0 | 0 | 0 | 228 |
| borderline | quiet_set | hiss_20 | 400 | 0 | 0 | 0 | 0 | 0 | 228 |
| borderline | quiet_set | live_room | 399 | 1 | 0 | 0 | 0 | 0 | 228 |
| borderline | quiet_set | live_hall | 263 | 104 | 0 | 0 | 33 | 1 | 209 |
