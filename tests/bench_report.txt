day 1: Footprint { objects: 189454, object_bytes: 40162832, pages: 9963, frames: 9963 } MeshReport { pairs_tried: 96, frames_released: 15, bytes_copied: 25040 }
day 2: Footprint { objects: 192902, object_bytes: 40992080, pages: 10198, frames: 10197 } MeshReport { pairs_tried: 243, frames_released: 28, bytes_copied: 49280 }
day 3: Footprint { objects: 196465, object_bytes: 41685440, pages: 10409, frames: 10407 } MeshReport { pairs_tried: 425, frames_released: 60, bytes_copied: 73552 }
day 4: Footprint { objects: 200997, object_bytes: 42528656, pages: 10565, frames: 10548 } MeshReport { pairs_tried: 73, frames_released: 17, bytes_copied: 24896 }
day 5: Footprint { objects: 204702, object_bytes: 43143040, pages: 10733, frames: 10715 } MeshReport { pairs_tried: 150, frames_released: 21, bytes_copied: 23696 }
day 6: Footprint { objects: 207951, object_bytes: 43745360, pages: 10896, frames: 10875 } MeshReport { pairs_tried: 283, frames_released: 32, bytes_copied: 48672 }
day 7: Footprint { objects: 212121, object_bytes: 44397232, pages: 11079, frames: 11058 } MeshReport { pairs_tried: 326, frames_released: 43, bytes_copied: 54336 }
day 8: Footprint { objects: 215390, object_bytes: 45579152, pages: 11364, frames: 11326 } MeshReport { pairs_tried: 240, frames_released: 29, bytes_copied: 44256 }
day 9: Footprint { objects: 219100, object_bytes: 45715856, pages: 11436, frames: 11392 } MeshReport { pairs_tried: 220, frames_released: 37, bytes_copied: 48464 }
day 10: Footprint { objects: 980280, object_bytes: 207586832, pages: 51299, frames: 51241 } MeshReport { pairs_tried: 14, frames_released: 5, bytes_copied: 8480 }
day 11: Footprint { objects: 240303, object_bytes: 50360448, pages: 28064, frames: 28021 } MeshReport { pairs_tried: 274721, frames_released: 14218, bytes_copied: 7807344 }
day 12: Footprint { objects: 243326, object_bytes: 50994416, pages: 24711, frames: 13748 } MeshReport { pairs_tried: 21744, frames_released: 804, bytes_copied: 447600 }
day 13: Footprint { objects: 245971, object_bytes: 52034336, pages: 24879, frames: 13167 } MeshReport { pairs_tried: 4138, frames_released: 77, bytes_copied: 54640 }
day 14: Footprint { objects: 248815, object_bytes: 52664224, pages: 24964, frames: 13217 } MeshReport { pairs_tried: 2986, frames_released: 53, bytes_copied: 54896 }
day 15: Footprint { objects: 250907, object_bytes: 53059200, pages: 25018, frames: 13283 } MeshReport { pairs_tried: 2083, frames_released: 44, bytes_copied: 62160 }
day 16: Footprint { objects: 253461, object_bytes: 53739520, pages: 25099, frames: 13403 } MeshReport { pairs_tried: 1158, frames_released: 28, bytes_copied: 34448 }
day 17: Footprint { objects: 255070, object_bytes: 53998928, pages: 25064, frames: 13475 } MeshReport { pairs_tried: 1028, frames_released: 27, bytes_copied: 44528 }
day 18: Footprint { objects: 256014, object_bytes: 54112112, pages: 24864, frames: 13522 } MeshReport { pairs_tried: 1058, frames_released: 56, bytes_copied: 72352 }
day 19: Footprint { objects: 257419, object_bytes: 54338352, pages: 24634, frames: 13557 } MeshReport { pairs_tried: 703, frames_released: 40, bytes_copied: 45264 }
day 20: Footprint { objects: 258482, object_bytes: 54520432, pages: 24459, frames: 13622 } MeshReport { pairs_tried: 874, frames_released: 55, bytes_copied: 74752 }
day 21: Footprint { objects: 259027, object_bytes: 54816224, pages: 24219, frames: 13687 } MeshReport { pairs_tried: 705, frames_released: 59, bytes_copied: 68544 }
day 22: Footprint { objects: 259703, object_bytes: 54675328, pages: 23876, frames: 13664 } MeshReport { pairs_tried: 677, frames_released: 71, bytes_copied: 75088 }
day 23: Footprint { objects: 259769, object_bytes: 54498880, pages: 23487, frames: 13604 } MeshReport { pairs_tried: 662, frames_released: 51, bytes_copied: 57744 }
day 24: Footprint { objects: 259834, object_bytes: 54483616, pages: 23136, frames: 13625 } MeshReport { pairs_tried: 784, frames_released: 75, bytes_copied: 120304 }
day 25: Footprint { objects: 259633, object_bytes: 54267344, pages: 22689, frames: 13585 } MeshReport { pairs_tried: 954, frames_released: 70, bytes_copied: 69632 }
day 26: Footprint { objects: 259567, object_bytes: 54444352, pages: 22271, frames: 13632 } MeshReport { pairs_tried: 807, frames_released: 79, bytes_copied: 107856 }
day 27: Footprint { objects: 259297, object_bytes: 54782704, pages: 21838, frames: 13711 } MeshReport { pairs_tried: 798, frames_released: 59, bytes_copied: 80384 }
day 28: Footprint { objects: 258157, object_bytes: 54563984, pages: 21187, frames: 13671 } MeshReport { pairs_tried: 1164, frames_released: 72, bytes_copied: 87728 }
at the end: Footprint { objects: 0, object_bytes: 0, pages: 0, frames: 0 }
12000000 messages, whose addresses hash to ecac9bc629889880
