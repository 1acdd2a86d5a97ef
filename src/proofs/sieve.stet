// How far the loops in sieve.stet have got.
part of sieve

spec fn has_sifted(before: [u64], done: Int, words: [u64], known: Int, count: Int) -> Bool {
  0 <= known <= count <= done <= words.size == before.size
    and (every i in 0..known { words[i] == before[i] })
    and (every i in done..words.size { words[i] == before[i] })
    and every i in 0..done {
      any j in 0..count { words[j] == before[i] }
    }
}
