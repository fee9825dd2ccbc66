// Packs a list of numbers that aren't negative, and reads them back in order.
part of findings

spec fn holds(packed: [u8], numbers: [Int]) -> Bool {
  (every number in numbers { 0 <= number <= Int.max_value() }) and packed == encoded(numbers)
}

spec fn encoded(numbers: [Int]) -> [u8] {
  first = numbers.first() else return []
  leb128.encoding(max(first, 0)) + encoded(numbers[1..])
}

proof fn one_more(numbers: [Int], last: Int) {
  claim encoded(numbers + [last]) == encoded(numbers) + leb128.encoding(max(last, 0))

  if numbers.size > 0 { one_more(numbers[1..], last) }
}

type Packer { packed: List<u8>, numbers: ProofOnly<List<Int>> = proof_only([]) }
  claim holds(@packed, @numbers)

inline fn Packer.put(edit self, number: Int) {
  claim @numbers == old @numbers + [number]

  proof one_more(@numbers, number)
  leb128.put(edit @packed, u64(number))
  @numbers = proof_only(@numbers + [number])
}

type Unpacker { packed: [u8], at: Int = 0, left: ProofOnly<List<Int>> }
  claim 0 <= @at <= @packed.size and holds(@packed[@at..], @left)

inline fn Unpacker.next(edit self) -> Int {
  proved require @left.size > 0
  claim result == (old @left)[0] and @left == (old @left)[1..]

  @left = proof_only(@left[1..])
  Int(leb128.read(@packed, edit @at) else panic("it's read as it was written"))
}

fn Unpacker.skip(edit self, count: Size) {
  proved require count <= @left.size
  claim @left == (old @left)[count..]

  for done in 0..count {
    invariant @left == (old @left)[done..]

    _ = @next()
  }
}
