day 1: Footprint { objects: 189454, object_bytes: 40162832, pages: 9963, frames: 9963 } MeshReport { pairs_tried: 4958, frames_released: 15, bytes_copied: 25040 }
day 2: Footprint { objects: 192902, object_bytes: 40992080, pages: 10195, frames: 10195 } MeshReport { pairs_tried: 4975, frames_released: 24, bytes_copied: 41008 }
day 3: Footprint { objects: 196465, object_bytes: 41685440, pages: 10407, frames: 10406 } MeshReport { pairs_tried: 6553, frames_released: 65, bytes_copied: 79888 }
day 4: Footprint { objects: 200997, object_bytes: 42528656, pages: 10557, frames: 10540 } MeshReport { pairs_tried: 3016, frames_released: 12, bytes_copied: 19040 }
day 5: Footprint { objects: 204702, object_bytes: 43143040, pages: 10732, frames: 10714 } MeshReport { pairs_tried: 4443, frames_released: 20, bytes_copied: 23184 }
day 6: Footprint { objects: 207951, object_bytes: 43745360, pages: 10895, frames: 10870 } MeshReport { pairs_tried: 3094, frames_released: 34, bytes_copied: 56064 }
day 7: Footprint { objects: 212121, object_bytes: 44397232, pages: 11090, frames: 11062 } MeshReport { pairs_tried: 7443, frames_released: 39, bytes_copied: 47168 }
day 8: Footprint { objects: 215390, object_bytes: 45579152, pages: 11373, frames: 11328 } MeshReport { pairs_tried: 4034, frames_released: 35, bytes_copied: 55552 }
day 9: Footprint { objects: 219100, object_bytes: 45715856, pages: 11445, frames: 11390 } MeshReport { pairs_tried: 9507, frames_released: 30, bytes_copied: 41536 }
day 10: Footprint { objects: 980280, object_bytes: 207586832, pages: 51301, frames: 51241 } MeshReport { pairs_tried: 7437, frames_released: 3, bytes_copied: 4384 }
day 11: Footprint { objects: 240303, object_bytes: 50360448, pages: 28043, frames: 27994 } MeshReport { pairs_tried: 605174, frames_released: 13048, bytes_copied: 6710640 }
day 12: Footprint { objects: 243326, object_bytes: 50994416, pages: 24550, frames: 14841 } MeshReport { pairs_tried: 81929, frames_released: 1746, bytes_copied: 959888 }
day 13: Footprint { objects: 245971, object_bytes: 52034336, pages: 24706, frames: 13311 } MeshReport { pairs_tried: 39783, frames_released: 93, bytes_copied: 70480 }
day 14: Footprint { objects: 248815, object_bytes: 52664224, pages: 24781, frames: 13345 } MeshReport { pairs_tried: 21606, frames_released: 81, bytes_copied: 81024 }
day 15: Footprint { objects: 250907, object_bytes: 53059200, pages: 24833, frames: 13369 } MeshReport { pairs_tried: 15875, frames_released: 57, bytes_copied: 72192 }
day 16: Footprint { objects: 253461, object_bytes: 53739520, pages: 24912, frames: 13466 } MeshReport { pairs_tried: 13801, frames_released: 31, bytes_copied: 32896 }
day 17: Footprint { objects: 255070, object_bytes: 53998928, pages: 24845, frames: 13518 } MeshReport { pairs_tried: 12263, frames_released: 30, bytes_copied: 46240 }
day 18: Footprint { objects: 256014, object_bytes: 54112112, pages: 24650, frames: 13567 } MeshReport { pairs_tried: 12115, frames_released: 71, bytes_copied: 98432 }
day 19: Footprint { objects: 257419, object_bytes: 54338352, pages: 24445, frames: 13603 } MeshReport { pairs_tried: 10770, frames_released: 54, bytes_copied: 70256 }
day 20: Footprint { objects: 258482, object_bytes: 54520432, pages: 24231, frames: 13647 } MeshReport { pairs_tried: 10129, frames_released: 48, bytes_copied: 67968 }
day 21: Footprint { objects: 259027, object_bytes: 54816224, pages: 24008, frames: 13716 } MeshReport { pairs_tried: 10865, frames_released: 58, bytes_copied: 69344 }
day 22: Footprint { objects: 259703, object_bytes: 54675328, pages: 23675, frames: 13692 } MeshReport { pairs_tried: 9244, frames_released: 73, bytes_copied: 77232 }
day 23: Footprint { objects: 259769, object_bytes: 54498880, pages: 23277, frames: 13632 } MeshReport { pairs_tried: 11856, frames_released: 60, bytes_copied: 76464 }
day 24: Footprint { objects: 259834, object_bytes: 54483616, pages: 22897, frames: 13643 } MeshReport { pairs_tried: 11569, frames_released: 65, bytes_copied: 97728 }
day 25: Footprint { objects: 259633, object_bytes: 54267344, pages: 22437, frames: 13601 } MeshReport { pairs_tried: 13057, frames_released: 71, bytes_copied: 75312 }
day 26: Footprint { objects: 259567, object_bytes: 54444352, pages: 22045, frames: 13648 } MeshReport { pairs_tried: 11927, frames_released: 76, bytes_copied: 103968 }
day 27: Footprint { objects: 259297, object_bytes: 54782704, pages: 21630, frames: 13733 } MeshReport { pairs_tried: 13601, frames_released: 64, bytes_copied: 86640 }
day 28: Footprint { objects: 258157, object_bytes: 54563984, pages: 21014, frames: 13688 } MeshReport { pairs_tried: 13025, frames_released: 71, bytes_copied: 86160 }
at the end: Footprint { objects: 0, object_bytes: 0, pages: 0, frames: 0 }
12000000 messages, whose addresses hash to 10ff91b5b671cc40
