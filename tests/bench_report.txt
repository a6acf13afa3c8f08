day 1: Footprint { objects: 189454, object_bytes: 40162832, pages: 9963, frames: 9963 } MeshReport { pairs_tried: 120, frames_released: 12, bytes_copied: 21968 }
day 2: Footprint { objects: 192902, object_bytes: 40992080, pages: 10197, frames: 10197 } MeshReport { pairs_tried: 217, frames_released: 26, bytes_copied: 44416 }
day 3: Footprint { objects: 196465, object_bytes: 41685440, pages: 10406, frames: 10406 } MeshReport { pairs_tried: 459, frames_released: 57, bytes_copied: 71616 }
day 4: Footprint { objects: 200997, object_bytes: 42528656, pages: 10557, frames: 10546 } MeshReport { pairs_tried: 65, frames_released: 17, bytes_copied: 26320 }
day 5: Footprint { objects: 204702, object_bytes: 43143040, pages: 10728, frames: 10715 } MeshReport { pairs_tried: 148, frames_released: 25, bytes_copied: 26224 }
day 6: Footprint { objects: 207951, object_bytes: 43745360, pages: 10893, frames: 10872 } MeshReport { pairs_tried: 224, frames_released: 29, bytes_copied: 46144 }
day 7: Footprint { objects: 212121, object_bytes: 44397232, pages: 11087, frames: 11064 } MeshReport { pairs_tried: 277, frames_released: 48, bytes_copied: 56464 }
day 8: Footprint { objects: 215390, object_bytes: 45579152, pages: 11366, frames: 11325 } MeshReport { pairs_tried: 140, frames_released: 33, bytes_copied: 49312 }
day 9: Footprint { objects: 219100, object_bytes: 45715856, pages: 11445, frames: 11395 } MeshReport { pairs_tried: 317, frames_released: 34, bytes_copied: 47440 }
day 10: Footprint { objects: 980280, object_bytes: 207586832, pages: 51299, frames: 51241 } MeshReport { pairs_tried: 13, frames_released: 5, bytes_copied: 8480 }
day 11: Footprint { objects: 240303, object_bytes: 50360448, pages: 28111, frames: 28065 } MeshReport { pairs_tried: 275809, frames_released: 14248, bytes_copied: 7887072 }
day 12: Footprint { objects: 243326, object_bytes: 50994416, pages: 24769, frames: 13726 } MeshReport { pairs_tried: 21625, frames_released: 784, bytes_copied: 454944 }
day 13: Footprint { objects: 245971, object_bytes: 52034336, pages: 24929, frames: 13166 } MeshReport { pairs_tried: 4603, frames_released: 74, bytes_copied: 57712 }
day 14: Footprint { objects: 248815, object_bytes: 52664224, pages: 24998, frames: 13219 } MeshReport { pairs_tried: 2767, frames_released: 55, bytes_copied: 61312 }
day 15: Footprint { objects: 250907, object_bytes: 53059200, pages: 25053, frames: 13282 } MeshReport { pairs_tried: 1933, frames_released: 42, bytes_copied: 60800 }
day 16: Footprint { objects: 253461, object_bytes: 53739520, pages: 25133, frames: 13400 } MeshReport { pairs_tried: 1085, frames_released: 25, bytes_copied: 27472 }
day 17: Footprint { objects: 255070, object_bytes: 53998928, pages: 25097, frames: 13473 } MeshReport { pairs_tried: 1117, frames_released: 24, bytes_copied: 35728 }
day 18: Footprint { objects: 256014, object_bytes: 54112112, pages: 24925, frames: 13521 } MeshReport { pairs_tried: 841, frames_released: 62, bytes_copied: 82992 }
day 19: Footprint { objects: 257419, object_bytes: 54338352, pages: 24714, frames: 13558 } MeshReport { pairs_tried: 693, frames_released: 41, bytes_copied: 52192 }
day 20: Footprint { objects: 258482, object_bytes: 54520432, pages: 24498, frames: 13614 } MeshReport { pairs_tried: 775, frames_released: 50, bytes_copied: 67536 }
day 21: Footprint { objects: 259027, object_bytes: 54816224, pages: 24291, frames: 13692 } MeshReport { pairs_tried: 785, frames_released: 65, bytes_copied: 73392 }
day 22: Footprint { objects: 259703, object_bytes: 54675328, pages: 23902, frames: 13664 } MeshReport { pairs_tried: 750, frames_released: 71, bytes_copied: 80528 }
day 23: Footprint { objects: 259769, object_bytes: 54498880, pages: 23528, frames: 13610 } MeshReport { pairs_tried: 689, frames_released: 57, bytes_copied: 69344 }
day 24: Footprint { objects: 259834, object_bytes: 54483616, pages: 23156, frames: 13620 } MeshReport { pairs_tried: 731, frames_released: 71, bytes_copied: 110752 }
day 25: Footprint { objects: 259633, object_bytes: 54267344, pages: 22688, frames: 13576 } MeshReport { pairs_tried: 757, frames_released: 67, bytes_copied: 68752 }
day 26: Footprint { objects: 259567, object_bytes: 54444352, pages: 22279, frames: 13625 } MeshReport { pairs_tried: 785, frames_released: 70, bytes_copied: 95440 }
day 27: Footprint { objects: 259297, object_bytes: 54782704, pages: 21828, frames: 13713 } MeshReport { pairs_tried: 784, frames_released: 58, bytes_copied: 84592 }
day 28: Footprint { objects: 258157, object_bytes: 54563984, pages: 21166, frames: 13678 } MeshReport { pairs_tried: 1383, frames_released: 63, bytes_copied: 75184 }
at the end: Footprint { objects: 0, object_bytes: 0, pages: 0, frames: 0 }
12000000 messages, whose addresses hash to 768def14ee25b620
