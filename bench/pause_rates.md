| trial | location | studio | right | near | far | misnamed | wrong | takes a word | loose |
|-|-|-|-:|-:|-:|-:|-:|-:|-:|
| well_off | quiet_set | silent | 400 | 0 | 0 | 0 | 0 | 0 | 0 |
| well_off | quiet_set_44k | silent | 400 | 0 | 0 | 0 | 0 | 0 | 0 |
| well_off | quiet_set_48k | silent | 400 | 0 | 0 | 0 | 0 | 0 | 0 |
| well_off | small_room | silent | 387 | 9 | 2 | 0 | 2 | 0 | 2 |
| well_off | noisy_room_cut_close | silent | 383 | 10 | 2 | 0 | 5 | 0 | 2 |
| well_off | hall | silent | 210 | 162 | 0 | 0 | 28 | 0 | 1 |
| well_off | loud_hiss | silent | 390 | 3 | 4 | 0 | 3 | 0 | 5 |
| well_off | voices | silent | 395 | 0 | 0 | 0 | 5 | 0 | 1 |
| well_off | rumble | silent | 389 | 7 | 2 | 0 | 2 | 0 | 4 |
| well_off | passing_hiss | silent | 400 | 0 | 0 | 0 | 0 | 0 | 0 |
| well_off | quiet_set | hiss_60 | 400 | 0 | 0 | 0 | 0 | 0 | 0 |
| well_off | quiet_set | hiss_40 | 400 | 0 | 0 | 0 | 0 | 2 | 0 |
| well_off | quiet_set | hiss_30 | 378 | 0 | 0 | 0 | 22 | 0 | 378 |
| well_off | quiet_set | hiss_20 | 111 | 3 | 0 | 0 | 286 | 0 | 114 |
| well_off | quiet_set | live_room | 379 | 5 | 0 | 0 | 16 | 0 | 384 |
| well_off | quiet_set | live_hall | 245 | 94 | 0 | 0 | 61 | 0 | 339 |
| well_off | quiet_set | tone_60 | 400 | 0 | 0 | 0 | 0 | 0 | 0 |
| well_off | quiet_set | tone_45 | 400 | 0 | 0 | 0 | 0 | 0 | 1 |
| strays | quiet_set | silent | 400 | 0 | 0 | 0 | 0 | 2 | 5 |
| strays | quiet_set_44k | silent | 399 | 0 | 0 | 0 | 1 | 3 | 3 |
| strays | quiet_set_48k | silent | 400 | 0 | 0 | 0 | 0 | 2 | 3 |
| strays | small_room | silent | 388 | 8 | 1 | 0 | 3 | 2 | 7 |
| strays | noisy_room_cut_close | silent | 385 | 9 | 1 | 0 | 5 | 2 | 11 |
| strays | hall | silent | 220 | 145 | 0 | 0 | 35 | 2 | 12 |
| strays | loud_hiss | silent | 389 | 4 | 4 | 0 | 3 | 2 | 67 |
| strays | voices | silent | 383 | 1 | 2 | 0 | 14 | 2 | 14 |
| strays | rumble | silent | 390 | 6 | 2 | 0 | 2 | 2 | 34 |
| strays | passing_hiss | silent | 400 | 0 | 0 | 0 | 0 | 2 | 5 |
| strays | quiet_set | hiss_60 | 400 | 0 | 0 | 0 | 0 | 2 | 5 |
| strays | quiet_set | hiss_40 | 400 | 0 | 0 | 0 | 0 | 3 | 9 |
| strays | quiet_set | hiss_30 | 399 | 1 | 0 | 0 | 0 | 0 | 400 |
| strays | quiet_set | hiss_20 | 94 | 2 | 1 | 0 | 303 | 0 | 97 |
| strays | quiet_set | live_room | 379 | 6 | 1 | 0 | 14 | 2 | 381 |
| strays | quiet_set | live_hall | 195 | 115 | 0 | 0 | 90 | 0 | 310 |
| strays | quiet_set | tone_60 | 400 | 0 | 0 | 0 | 0 | 2 | 5 |
| strays | quiet_set | tone_45 | 400 | 0 | 0 | 0 | 0 | 2 | 5 |
| sigh | quiet_set | silent | 400 | 0 | 0 | 0 | 0 | 5 | 28 |
| sigh | quiet_set_44k | silent | 400 | 0 | 0 | 0 | 0 | 4 | 29 |
| sigh | quiet_set_48k | silent | 400 | 0 | 0 | 0 | 0 | 2 | 32 |
| sigh | small_room | silent | 388 | 10 | 1 | 0 | 1 | 5 | 34 |
| sigh | noisy_room_cut_close | silent | 387 | 9 | 1 | 0 | 3 | 5 | 30 |
| sigh | hall | silent | 213 | 150 | 0 | 0 | 37 | 4 | 41 |
| sigh | loud_hiss | silent | 390 | 4 | 3 | 0 | 3 | 5 | 33 |
| sigh | voices | silent | 351 | 1 | 0 | 0 | 48 | 2 | 40 |
| sigh | rumble | silent | 391 | 6 | 1 | 0 | 2 | 5 | 31 |
| sigh | passing_hiss | silent | 400 | 0 | 0 | 0 | 0 | 4 | 28 |
| sigh | quiet_set | hiss_60 | 400 | 0 | 0 | 0 | 0 | 6 | 25 |
| sigh | quiet_set | hiss_40 | 400 | 0 | 0 | 0 | 0 | 7 | 34 |
| sigh | quiet_set | hiss_30 | 373 | 1 | 0 | 0 | 26 | 0 | 374 |
| sigh | quiet_set | hiss_20 | 94 | 2 | 0 | 0 | 304 | 0 | 96 |
| sigh | quiet_set | live_room | 381 | 5 | 1 | 0 | 13 | 17 | 375 |
| sigh | quiet_set | live_hall | 243 | 108 | 0 | 0 | 49 | 16 | 350 |
| sigh | quiet_set | tone_60 | 400 | 0 | 0 | 0 | 0 | 5 | 27 |
| sigh | quiet_set | tone_45 | 400 | 0 | 0 | 0 | 0 | 4 | 26 |
| soft_beside | quiet_set | silent | 394 | 4 | 0 | 0 | 2 | 0 | 0 |
| soft_beside | quiet_set_44k | silent | 394 | 2 | 0 | 0 | 4 | 2 | 0 |
| soft_beside | quiet_set_48k | silent | 393 | 4 | 0 | 0 | 3 | 1 | 0 |
| soft_beside | small_room | silent | 375 | 19 | 1 | 0 | 5 | 0 | 0 |
| soft_beside | noisy_room_cut_close | silent | 368 | 22 | 1 | 0 | 9 | 0 | 1 |
| soft_beside | hall | silent | 213 | 159 | 0 | 0 | 28 | 0 | 0 |
| soft_beside | loud_hiss | silent | 326 | 65 | 3 | 0 | 6 | 0 | 4 |
| soft_beside | voices | silent | 358 | 9 | 1 | 0 | 32 | 0 | 0 |
| soft_beside | rumble | silent | 329 | 58 | 4 | 0 | 9 | 0 | 4 |
| soft_beside | passing_hiss | silent | 393 | 5 | 0 | 0 | 2 | 0 | 0 |
| soft_beside | quiet_set | hiss_60 | 394 | 4 | 0 | 0 | 2 | 0 | 0 |
| soft_beside | quiet_set | hiss_40 | 392 | 4 | 0 | 0 | 4 | 7 | 301 |
| soft_beside | quiet_set | hiss_30 | 370 | 9 | 0 | 0 | 21 | 1 | 377 |
| soft_beside | quiet_set | hiss_20 | 100 | 13 | 0 | 0 | 287 | 0 | 113 |
| soft_beside | quiet_set | live_room | 381 | 7 | 0 | 0 | 12 | 2 | 387 |
| soft_beside | quiet_set | live_hall | 229 | 117 | 3 | 0 | 51 | 1 | 342 |
| soft_beside | quiet_set | tone_60 | 394 | 4 | 0 | 0 | 2 | 0 | 0 |
| soft_beside | quiet_set | tone_45 | 392 | 3 | 0 | 0 | 5 | 2 | 111 |
| soft_inside | quiet_set | silent | 385 | 9 | 6 | 0 | 0 | 0 | 0 |
| soft_inside | quiet_set_44k | silent | 380 | 6 | 12 | 0 | 2 | 0 | 1 |
| soft_inside | quiet_set_48k | silent | 385 | 4 | 7 | 0 | 4 | 0 | 1 |
| soft_inside | small_room | silent | 349 | 26 | 24 | 0 | 1 | 0 | 3 |
| soft_inside | noisy_room_cut_close | silent | 335 | 30 | 34 | 0 | 1 | 0 | 5 |
| soft_inside | hall | silent | 193 | 156 | 17 | 0 | 34 | 3 | 1 |
| soft_inside | loud_hiss | silent | 205 | 69 | 123 | 0 | 3 | 0 | 2 |
| soft_inside | voices | silent | 321 | 23 | 27 | 0 | 29 | 0 | 1 |
| soft_inside | rumble | silent | 220 | 66 | 114 | 0 | 0 | 0 | 1 |
| soft_inside | passing_hiss | silent | 363 | 16 | 17 | 0 | 4 | 0 | 0 |
| soft_inside | quiet_set | hiss_60 | 385 | 9 | 6 | 0 | 0 | 1 | 0 |
| soft_inside | quiet_set | hiss_40 | 385 | 7 | 6 | 0 | 2 | 2 | 298 |
| soft_inside | quiet_set | hiss_30 | 341 | 7 | 5 | 0 | 47 | 0 | 353 |
| soft_inside | quiet_set | hiss_20 | 26 | 6 | 2 | 0 | 366 | 0 | 34 |
| soft_inside | quiet_set | live_room | 319 | 25 | 20 | 0 | 36 | 7 | 364 |
| soft_inside | quiet_set | live_hall | 171 | 97 | 24 | 0 | 108 | 12 | 292 |
| soft_inside | quiet_set | tone_60 | 386 | 8 | 6 | 0 | 0 | 2 | 2 |
| soft_inside | quiet_set | tone_45 | 385 | 8 | 7 | 0 | 0 | 2 | 159 |
| lingering | quiet_set | silent | 397 | 0 | 0 | 3 | 0 | 0 | 0 |
| lingering | quiet_set_44k | silent | 390 | 0 | 0 | 4 | 6 | 2 | 0 |
| lingering | quiet_set_48k | silent | 390 | 0 | 0 | 5 | 5 | 2 | 0 |
| lingering | small_room | silent | 383 | 0 | 0 | 17 | 0 | 0 | 0 |
| lingering | noisy_room_cut_close | silent | 361 | 0 | 0 | 4 | 35 | 0 | 0 |
| lingering | hall | silent | 364 | 0 | 0 | 35 | 1 | 0 | 0 |
| lingering | loud_hiss | silent | 315 | 0 | 0 | 5 | 80 | 0 | 2 |
| lingering | voices | silent | 338 | 0 | 0 | 60 | 2 | 0 | 0 |
| lingering | rumble | silent | 338 | 0 | 0 | 9 | 53 | 0 | 1 |
| lingering | passing_hiss | silent | 397 | 0 | 0 | 3 | 0 | 0 | 0 |
| lingering | quiet_set | hiss_60 | 397 | 0 | 0 | 3 | 0 | 0 | 0 |
| lingering | quiet_set | hiss_40 | 397 | 0 | 0 | 3 | 0 | 0 | 0 |
| lingering | quiet_set | hiss_30 | 395 | 0 | 0 | 5 | 0 | 0 | 0 |
| lingering | quiet_set | hiss_20 | 317 | 0 | 0 | 83 | 0 | 0 | 0 |
| lingering | quiet_set | live_room | 382 | 0 | 0 | 10 | 8 | 3 | 6 |
| lingering | quiet_set | live_hall | 359 | 0 | 0 | 41 | 0 | 0 | 0 |
| lingering | quiet_set | tone_60 | 397 | 0 | 0 | 3 | 0 | 0 | 0 |
| lingering | quiet_set | tone_45 | 397 | 0 | 0 | 3 | 0 | 0 | 0 |
| too_far_off | quiet_set | silent | 400 | 0 | 0 | 0 | 0 | 0 | 0 |
| too_far_off | quiet_set_44k | silent | 400 | 0 | 0 | 0 | 0 | 0 | 0 |
| too_far_off | quiet_set_48k | silent | 400 | 0 | 0 | 0 | 0 | 0 | 0 |
| too_far_off | small_room | silent | 399 | 0 | 0 | 0 | 1 | 0 | 1 |
| too_far_off | noisy_room_cut_close | silent | 396 | 0 | 0 | 3 | 1 | 0 | 1 |
| too_far_off | hall | silent | 393 | 0 | 0 | 7 | 0 | 0 | 0 |
| too_far_off | loud_hiss | silent | 393 | 0 | 0 | 6 | 1 | 0 | 1 |
| too_far_off | voices | silent | 376 | 0 | 0 | 24 | 0 | 0 | 0 |
| too_far_off | rumble | silent | 397 | 0 | 0 | 2 | 1 | 0 | 1 |
| too_far_off | passing_hiss | silent | 400 | 0 | 0 | 0 | 0 | 0 | 0 |
| too_far_off | quiet_set | hiss_60 | 400 | 0 | 0 | 0 | 0 | 0 | 0 |
| too_far_off | quiet_set | hiss_40 | 400 | 0 | 0 | 0 | 0 | 0 | 0 |
| too_far_off | quiet_set | hiss_30 | 400 | 0 | 0 | 0 | 0 | 0 | 0 |
| too_far_off | quiet_set | hiss_20 | 199 | 0 | 0 | 200 | 1 | 0 | 1 |
| too_far_off | quiet_set | live_room | 398 | 0 | 0 | 1 | 1 | 0 | 1 |
| too_far_off | quiet_set | live_hall | 393 | 0 | 0 | 7 | 0 | 0 | 0 |
| too_far_off | quiet_set | tone_60 | 400 | 0 | 0 | 0 | 0 | 0 | 0 |
| too_far_off | quiet_set | tone_45 | 400 | 0 | 0 | 0 | 0 | 0 | 0 |
| retake_only | quiet_set | silent | 387 | 12 | 0 | 0 | 1 | 0 | 0 |
| retake_only | quiet_set_44k | silent | 391 | 8 | 0 | 0 | 1 | 0 | 0 |
| retake_only | quiet_set_48k | silent | 389 | 8 | 0 | 0 | 3 | 0 | 0 |
| retake_only | small_room | silent | 372 | 25 | 0 | 0 | 3 | 0 | 0 |
| retake_only | noisy_room_cut_close | silent | 353 | 31 | 1 | 0 | 15 | 0 | 0 |
| retake_only | hall | silent | 218 | 143 | 1 | 0 | 38 | 0 | 0 |
| retake_only | loud_hiss | silent | 382 | 13 | 2 | 0 | 3 | 0 | 3 |
| retake_only | voices | silent | 355 | 28 | 0 | 0 | 17 | 0 | 0 |
| retake_only | rumble | silent | 370 | 23 | 2 | 0 | 5 | 0 | 4 |
| retake_only | passing_hiss | silent | 389 | 9 | 0 | 0 | 2 | 0 | 0 |
| retake_only | quiet_set | hiss_60 | 389 | 10 | 0 | 0 | 1 | 0 | 0 |
| retake_only | quiet_set | hiss_40 | 390 | 9 | 0 | 0 | 1 | 3 | 1 |
| retake_only | quiet_set | hiss_30 | 12 | 3 | 0 | 0 | 385 | 0 | 15 |
| retake_only | quiet_set | hiss_20 | 0 | 0 | 0 | 0 | 400 | 0 | 0 |
| retake_only | quiet_set | live_room | 18 | 14 | 0 | 0 | 368 | 0 | 32 |
| retake_only | quiet_set | live_hall | 6 | 12 | 0 | 0 | 382 | 1 | 18 |
| retake_only | quiet_set | tone_60 | 389 | 10 | 0 | 0 | 1 | 0 | 0 |
| retake_only | quiet_set | tone_45 | 389 | 10 | 0 | 0 | 1 | 0 | 0 |
| original_only | quiet_set | silent | 398 | 0 | 0 | 0 | 2 | 0 | 0 |
| original_only | quiet_set_44k | silent | 398 | 0 | 0 | 1 | 1 | 0 | 0 |
| original_only | quiet_set_48k | silent | 395 | 0 | 0 | 1 | 4 | 0 | 1 |
| original_only | small_room | silent | 395 | 0 | 0 | 3 | 2 | 0 | 0 |
| original_only | noisy_room_cut_close | silent | 394 | 0 | 0 | 3 | 3 | 0 | 0 |
| original_only | hall | silent | 386 | 0 | 0 | 12 | 2 | 0 | 0 |
| original_only | loud_hiss | silent | 397 | 0 | 0 | 1 | 2 | 0 | 0 |
| original_only | voices | silent | 251 | 0 | 0 | 145 | 4 | 0 | 0 |
| original_only | rumble | silent | 397 | 0 | 0 | 1 | 2 | 0 | 0 |
| original_only | passing_hiss | silent | 398 | 0 | 0 | 0 | 2 | 0 | 0 |
| original_only | quiet_set | hiss_60 | 396 | 0 | 0 | 0 | 4 | 0 | 0 |
| original_only | quiet_set | hiss_40 | 385 | 0 | 0 | 0 | 15 | 4 | 0 |
| original_only | quiet_set | hiss_30 | 399 | 0 | 0 | 1 | 0 | 0 | 0 |
| original_only | quiet_set | hiss_20 | 400 | 0 | 0 | 0 | 0 | 0 | 0 |
| original_only | quiet_set | live_room | 400 | 0 | 0 | 0 | 0 | 0 | 0 |
| original_only | quiet_set | live_hall | 391 | 0 | 0 | 9 | 0 | 0 | 0 |
| original_only | quiet_set | tone_60 | 396 | 0 | 0 | 0 | 4 | 0 | 0 |
| original_only | quiet_set | tone_45 | 395 | 0 | 0 | 0 | 5 | 0 | 0 |
| brief | quiet_set | silent | 400 | 0 | 0 | 0 | 0 | 0 | 3 |
| brief | quiet_set_44k | silent | 400 | 0 | 0 | 0 | 0 | 0 | 1 |
| brief | quiet_set_48k | silent | 400 | 0 | 0 | 0 | 0 | 0 | 2 |
| brief | small_room | silent | 388 | 10 | 1 | 0 | 1 | 0 | 28 |
| brief | noisy_room_cut_close | silent | 388 | 8 | 2 | 0 | 2 | 0 | 24 |
| brief | hall | silent | 219 | 150 | 0 | 0 | 31 | 0 | 43 |
| brief | loud_hiss | silent | 386 | 8 | 3 | 0 | 3 | 0 | 14 |
| brief | voices | silent | 392 | 3 | 0 | 0 | 5 | 0 | 5 |
| brief | rumble | silent | 383 | 12 | 2 | 0 | 3 | 0 | 11 |
| brief | passing_hiss | silent | 400 | 0 | 0 | 0 | 0 | 0 | 2 |
| brief | quiet_set | hiss_60 | 400 | 0 | 0 | 0 | 0 | 0 | 4 |
| brief | quiet_set | hiss_40 | 398 | 0 | 0 | 0 | 2 | 10 | 10 |
| brief | quiet_set | hiss_30 | 118 | 3 | 0 | 0 | 279 | 0 | 121 |
| brief | quiet_set | hiss_20 | 117 | 2 | 0 | 0 | 281 | 0 | 119 |
| brief | quiet_set | live_room | 107 | 10 | 0 | 0 | 283 | 1 | 114 |
| brief | quiet_set | live_hall | 61 | 19 | 0 | 0 | 320 | 1 | 80 |
| brief | quiet_set | tone_60 | 399 | 0 | 0 | 0 | 1 | 0 | 3 |
| brief | quiet_set | tone_45 | 396 | 0 | 0 | 0 | 4 | 0 | 3 |
| borderline | quiet_set | silent | 400 | 0 | 0 | 0 | 0 | 0 | 0 |
| borderline | quiet_set_44k | silent | 399 | 1 | 0 | 0 | 0 | 0 | 0 |
| borderline | quiet_set_48k | silent | 400 | 0 | 0 | 0 | 0 | 0 | 0 |
| borderline | small_room | silent | 395 | 5 | 0 | 0 | 0 | 0 | 1 |
| borderline | noisy_room_cut_close | silent | 395 | 3 | 0 | 0 | 2 | 0 | 5 |
| borderline | hall | silent | 223 | 147 | 0 | 0 | 30 | 0 | 1 |
| borderline | loud_hiss | silent | 396 | 3 | 0 | 0 | 1 | 0 | 8 |
| borderline | voices | silent | 391 | 2 | 0 | 0 | 7 | 0 | 2 |
| borderline | rumble | silent | 388 | 9 | 0 | 0 | 3 | 0 | 9 |
| borderline | passing_hiss | silent | 399 | 1 | 0 | 0 | 0 | 0 | 0 |
| borderline | quiet_set | hiss_60 | 400 | 0 | 0 | 0 | 0 | 0 | 1 |
| borderline | quiet_set | hiss_40 | 400 | 0 | 0 | 0 | 0 | 9 | 10 |
| borderline | quiet_set | hiss_30 | 400 | 0 | 0 | 0 | 0 | 0 | 228 |
| borderline | quiet_set | hiss_20 | 399 | 1 | 0 | 0 | 0 | 0 | 228 |
| borderline | quiet_set | live_room | 399 | 1 | 0 | 0 | 0 | 0 | 228 |
| borderline | quiet_set | live_hall | 267 | 104 | 0 | 0 | 29 | 1 | 211 |
| borderline | quiet_set | tone_60 | 400 | 0 | 0 | 0 | 0 | 0 | 0 |
| borderline | quiet_set | tone_45 | 400 | 0 | 0 | 0 | 0 | 1 | 3 |
| trailing_off | quiet_set | silent | 398 | 0 | 0 | 0 | 2 | 0 | 0 |
| trailing_off | quiet_set_44k | silent | 398 | 0 | 0 | 0 | 2 | 0 | 0 |
| trailing_off | quiet_set_48k | silent | 399 | 0 | 0 | 0 | 1 | 0 | 1 |
| trailing_off | small_room | silent | 357 | 41 | 0 | 0 | 2 | 0 | 0 |
| trailing_off | noisy_room_cut_close | silent | 367 | 19 | 5 | 0 | 9 | 0 | 1 |
| trailing_off | hall | silent | 178 | 164 | 7 | 0 | 51 | 0 | 0 |
| trailing_off | loud_hiss | silent | 237 | 14 | 43 | 0 | 106 | 0 | 4 |
| trailing_off | voices | silent | 214 | 7 | 14 | 0 | 165 | 0 | 0 |
| trailing_off | rumble | silent | 248 | 19 | 36 | 0 | 97 | 0 | 2 |
| trailing_off | passing_hiss | silent | 396 | 1 | 0 | 0 | 3 | 0 | 0 |
| trailing_off | quiet_set | hiss_60 | 398 | 0 | 0 | 0 | 2 | 0 | 0 |
| trailing_off | quiet_set | hiss_40 | 399 | 0 | 0 | 0 | 1 | 2 | 137 |
| trailing_off | quiet_set | hiss_30 | 362 | 3 | 0 | 0 | 35 | 0 | 365 |
| trailing_off | quiet_set | hiss_20 | 97 | 1 | 1 | 0 | 301 | 0 | 99 |
| trailing_off | quiet_set | live_room | 359 | 12 | 0 | 0 | 29 | 0 | 371 |
| trailing_off | quiet_set | live_hall | 172 | 125 | 5 | 0 | 98 | 2 | 302 |
| trailing_off | quiet_set | tone_60 | 398 | 0 | 0 | 0 | 2 | 0 | 2 |
| trailing_off | quiet_set | tone_45 | 398 | 0 | 0 | 0 | 2 | 0 | 28 |
| lingers_trailing | quiet_set | silent | 398 | 0 | 0 | 2 | 0 | 0 | 0 |
| lingers_trailing | quiet_set_44k | silent | 396 | 0 | 0 | 4 | 0 | 0 | 0 |
| lingers_trailing | quiet_set_48k | silent | 400 | 0 | 0 | 0 | 0 | 0 | 0 |
| lingers_trailing | small_room | silent | 395 | 0 | 0 | 5 | 0 | 0 | 0 |
| lingers_trailing | noisy_room_cut_close | silent | 392 | 0 | 0 | 8 | 0 | 0 | 0 |
| lingers_trailing | hall | silent | 355 | 0 | 1 | 44 | 0 | 0 | 0 |
| lingers_trailing | loud_hiss | silent | 355 | 0 | 0 | 10 | 35 | 0 | 0 |
| lingers_trailing | voices | silent | 324 | 0 | 0 | 76 | 0 | 0 | 0 |
| lingers_trailing | rumble | silent | 317 | 0 | 0 | 43 | 40 | 0 | 0 |
| lingers_trailing | passing_hiss | silent | 398 | 0 | 0 | 2 | 0 | 0 | 0 |
| lingers_trailing | quiet_set | hiss_60 | 398 | 0 | 0 | 2 | 0 | 0 | 0 |
| lingers_trailing | quiet_set | hiss_40 | 398 | 0 | 0 | 2 | 0 | 0 | 0 |
| lingers_trailing | quiet_set | hiss_30 | 400 | 0 | 0 | 0 | 0 | 0 | 0 |
| lingers_trailing | quiet_set | hiss_20 | 346 | 0 | 0 | 54 | 0 | 0 | 0 |
| lingers_trailing | quiet_set | live_room | 393 | 0 | 0 | 7 | 0 | 0 | 0 |
| lingers_trailing | quiet_set | live_hall | 367 | 0 | 0 | 31 | 2 | 1 | 1 |
| lingers_trailing | quiet_set | tone_60 | 398 | 0 | 0 | 2 | 0 | 0 | 0 |
| lingers_trailing | quiet_set | tone_45 | 398 | 0 | 0 | 2 | 0 | 0 | 0 |
