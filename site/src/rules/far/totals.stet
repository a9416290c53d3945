// What each far hillside's way totals, in order of number. They're written out so that the chooser
// can rate four hundred best scores without making and playing four hundred hillsides. far.tests
// checks every one.
pub const way_totals: [Size; 400] = [
  // From 100.
  117, 103, 109, 123, 107, 107, 107, 113, 104, 106, 116, 106, 113, 126, 104, 111, 116, 106, 111,
  112, 118, 107, 109, 109, 103, 99, 115, 118, 124, 113, 116, 99, 118, 112, 118, 110, 98, 106, 120,
  117, 114, 105, 121, 105, 116, 113, 106, 103, 119, 107, 119, 112, 105, 100, 124, 118, 99, 116, 113,
  111, 113, 106, 106, 112, 122, 106, 110, 105, 113, 106, 110, 106, 111, 116, 114, 120, 108, 109,
  109, 118, 113, 114, 105, 119, 105, 107, 110, 116, 113, 113, 108, 113, 114, 118, 107, 112, 114,
  118, 114, 111,

  // From 200.
  197, 197, 183, 186, 194, 192, 191, 185, 174, 188, 207, 202, 188, 191, 192, 187, 190, 188, 180,
  188, 190, 178, 200, 187, 185, 206, 191, 186, 186, 195, 177, 178, 200, 187, 188, 210, 199, 188,
  191, 196, 187, 185, 211, 183, 175, 196, 181, 190, 182, 186, 190, 196, 180, 190, 198, 175, 181,
  195, 187, 192, 184, 186, 183, 192, 182, 200, 184, 187, 186, 186, 185, 184, 194, 186, 179, 188,
  194, 185, 194, 197, 200, 190, 189, 186, 201, 195, 175, 166, 183, 193, 185, 201, 184, 194, 190,
  200, 178, 174, 187, 185,

  // From 300.
  234, 241, 256, 245, 242, 238, 252, 258, 239, 250, 261, 245, 248, 248, 247, 241, 245, 234, 250,
  234, 256, 252, 258, 243, 241, 247, 228, 247, 245, 219, 226, 242, 247, 236, 248, 232, 223, 253,
  255, 249, 248, 240, 259, 216, 256, 247, 267, 251, 250, 246, 243, 236, 214, 244, 237, 245, 232,
  206, 254, 237, 248, 232, 255, 250, 247, 233, 241, 242, 254, 235, 267, 221, 243, 243, 255, 239,
  248, 244, 241, 251, 265, 238, 248, 239, 251, 227, 248, 245, 242, 235, 253, 255, 245, 260, 245,
  252, 236, 236, 233, 243,

  // From 400.
  297, 283, 291, 286, 275, 294, 297, 270, 280, 292, 277, 301, 304, 292, 275, 272, 282, 285, 322,
  274, 257, 274, 273, 274, 274, 276, 293, 291, 286, 316, 269, 276, 286, 304, 282, 287, 262, 314,
  307, 287, 293, 290, 279, 290, 296, 292, 314, 290, 289, 294, 283, 310, 287, 289, 285, 294, 284,
  302, 280, 261, 287, 292, 300, 300, 283, 270, 262, 293, 289, 293, 284, 285, 296, 301, 290, 263,
  289, 269, 290, 289, 302, 283, 299, 278, 286, 296, 282, 312, 297, 289, 300, 289, 280, 296, 286,
  310, 302, 318, 283, 299,
]
