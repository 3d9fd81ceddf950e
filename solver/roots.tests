import random

// A power of four scales every step exactly, so the numbers from 1 to 4 stand for all the others.
fn expect_exact(number: F64) {
  for exponent in [-124, -60, -2, 0, 2, 112, 124] {
    x = number.ldexp(exponent)
    expect finish(x, improve(x, guess(x))) == 1.0 / x.sqrt()
  }
}

fn expect_exact_around(number: F64) {
  for bits in number.bits() - 4..=number.bits() + 4 { expect_exact(F64.from_bits(bits)) }
}

test "random numbers come out exactly" (seed: u32) {
  var rng = random.new(seed)
  for _ in 0..100 { expect_exact(1.0 + 3.0 * rng.float()) }
}

test "the reciprocal root is exact at the ends of its range" {
  x = each(least, most)
  expect finish(x, improve(x, guess(x))) == 1.0 / x.sqrt()
}

// The middle of two floats is an odd k over 2^53. It's nearly a float's root if k² is within some
// small c of a multiple of 2^54. The step's error can only matter while |c| is under 50.
test "the reciprocal root is exact for every number whose root is nearly a tie" {
  for c in -255..256 by 8 {
    var k: u64 = 1
    for bit in 3..54 {
      if ((k *% k -% u64.wrap(c)) >> bit) & 1 == 1 { k += u64(1) << (bit - 1) }
    }

    for middle in [(1 << 53) + Int(k), (1 << 54) - Int(k)] {
      expect (i128(middle) * i128(middle) - i128(c)) % (1 << 54) == 0
      expect_exact_around(F64(middle).ldexp(-53).powi(2))
    }
  }
}

// Likewise, a root's reciprocal is nearly a tie if its 53 bits, times an odd number, are within
// some c of 2^106. That can only matter while |c| is under 10.
test "the reciprocal root is exact for every number whose root's reciprocal is nearly a tie" {
  for root in hard_roots {
    middle = ((i128(1) << 106) + 16) / i128(root)
    expect middle % 2 == 1 and middle * i128(root) >= (i128(1) << 106) - 16
    expect_exact_around(F64(root).ldexp(-52).powi(2))
  }
}

// These are all there are for |c| up to 16, from the prime factors of each 2^106 + c.
const hard_roots: List<Int> = [
  0x1014ca35e947b6, 0x1024a3bd98da02, 0x10699d36aec84e, 0x109107683ee29e, 0x10aadc6f562fdc,
  0x10ad803397a510, 0x10af911aa26396, 0x10d03f8a57cc76, 0x10ed85c351e224, 0x110af85de838ce,
  0x110d10000221a2, 0x1125e52b034982, 0x113deff6b41e35, 0x115efb8b10aa42, 0x11d3799c32581e,
  0x11f98ea5d9b262, 0x120a8f5bbf2106, 0x122aea483b4410, 0x12492492492490, 0x124936db76db70,
  0x12563fca7b8530, 0x12565220c47ad0, 0x1292074009a630, 0x12af4d6bc06922, 0x12bf5907e316d2,
  0x12d2d2d2d2d2d4, 0x12e3c6a0509ca4, 0x12e93952a2ed6e, 0x130117cb1c0d50, 0x130a0dd90e13a2,
  0x1320bffffb37d0, 0x1320c99064c830, 0x132160ccc0848c, 0x134d8fe343ef42, 0x13541c0067f83c,
  0x1379cb88f092f2, 0x1387bffffb1e10, 0x13a324a526d5ee, 0x13a7a1d01d1ec2, 0x13d75d54b37492,
  0x1403e897077b16, 0x142f1a2b6c8e90, 0x14873ecade304c, 0x14a6fb45f5d782, 0x14cad5a5fa03ee,
  0x1520e032e63b90, 0x15555555555554, 0x155f2490c86132, 0x156a8cb0234262, 0x159aa11aaecb86,
  0x16026c81a85766, 0x161c2909f39d4b, 0x163baaac17d1e2, 0x163dd0554d0122, 0x16d6422e5cf246,
  0x16f0f27bf434d6, 0x16fae7ba173812, 0x172f10bf899124, 0x1733e76d85fcd0, 0x17641c46f799ee,
  0x178cb7d5d6e322, 0x178d42e524dcdc, 0x179376969ecfd0, 0x17f52093014f0e, 0x1806c89fcb9452,
  0x181efe51ead722, 0x18387f2dc43370, 0x18401cbcdb5596, 0x184a12efef626e, 0x1860cbb1b40ef0,
  0x1860e4128bf110, 0x186f1e976d35b0, 0x18f2b1225b0d70, 0x190dcff22c6050, 0x191c4c8e264710,
  0x1943ecc40c6590, 0x194ab05a4ecedc, 0x194c4511fa3124, 0x195608aa510030, 0x195615554effd0,
  0x1960a45d1a71e6, 0x198049c39bbe50, 0x1999998cccccd0, 0x199d2b42ffe9f4, 0x199e1b447e99c2,
  0x19cd0026800cd0, 0x19f142d24e1352, 0x1a0b8ffffcbe8e, 0x1a149bad85de72, 0x1a2ce4d7478a06,
  0x1a6f41dab98cb2, 0x1aa7c88ee59082, 0x1ae6849e786ad2, 0x1b227794e85702, 0x1bea3278b789d2,
  0x1c2693dcf34742, 0x1c36899addce3c, 0x1c384d119331c4, 0x1c4d3aabd478f6, 0x1c69bf28eba166,
  0x1c928b5b9dc714, 0x1d5b9032f086be, 0x1d650c90101950, 0x1da210daeb138e, 0x1de441d5331432,
  0x1de4a0d00fa9b2, 0x1e20adbc4078a2, 0x1e756f08df1792, 0x1e8d517d09c5c2, 0x1e9a9473949bf6,
  0x1ee13ffff847b0, 0x1ef43974550f69, 0x1ef7930608393e, 0x1f65fad23b0d86, 0x1f739bd459bea2,
  0x1fa01f23c0c510, 0x1fcea3254679b0, 0x1fe24bffeb8794, 0x1ffb8a8b628dbc, 0x1ffffff8000001,
  0x1ffffffffffffd, 0x1fffffffffffff,
]
