// Why the rule leaves no stand-ins: any two give two heads that clash, and a clash hides a word.
part of phrases

spec fn are_all_comparable(learned: [CutTemplate]) -> Bool {
  every one in learned {
    every other in learned { cuts.are_comparable(one, other) }
  }
}

spec fn has_no_stand_ins(learned: [CutTemplate]) -> Bool {
  every found: StandIns {
    not (found.are_variable()
      and found.titles().all(title => learned.any(cut => cut.parts == title)))
  }
}

// Whether the heads have the same beginning up to `start` and no further, and a phrase from there.
spec fn part_at(one: Head, other: Head, start: Int) -> Bool {
  0 <= start < min(one.parts.size, other.parts.size)
    and one.beginnings.size > one.parts.size
    and other.beginnings.size > other.parts.size
    and (every at in 0..min(one.parts.size, other.parts.size) {
      (one.beginnings[at] == other.beginnings[at]) == (at <= start)
    })
    and are_apart(one.parts[start..], other.parts[start..])
}

spec fn clash_at(one: Head, other: Head, start: Int) -> Bool {
  part_at(one, other, start) and any number, first in one.endings {
    first.number == number and other.endings.has(number) and any _, second in one.endings {
      other.endings.has(second.number) and first.wording != second.wording
    }
  }
}

spec fn clash(one: Head, other: Head) -> Bool {
  any start: Size { clash_at(one, other, start) }
}

spec fn have_no_clash(heads: [Head]) -> Bool {
  every later, other in heads {
    every at in 0..later { not clash(heads[at], other) }
  }
}

spec fn are_listed(by_ending: Map<Number, List<Size>>, heads: [Head]) -> Bool {
  (every _, listed in by_ending {
    every at in listed { at < heads.size }
  })
    and every at, head in heads {
      every ending, _ in head.endings { is_listed(at, ending, by_ending) }
    }
}

spec fn is_listed(head: Int, ending: Number, by_ending: Map<Number, List<Size>>) -> Bool {
  by_ending.get(ending) is some(listed) and any each in listed { each == head }
}

spec fn is_head(number: Number, head: Head, learned: [CutTemplate]) -> Bool {
  (any template in learned {
    is_cut_from(head, template) and template.beginnings[head.parts.size] == number
  }) and every key, ending in head.endings { ending.number == key and is_ending(ending, learned) }
}

spec fn is_cut_from(head: Head, template: CutTemplate) -> Bool {
  head.parts.size <= template.parts.size
    and head.parts.size < template.beginnings.size
    and head.parts == template.parts[..head.parts.size]
    and head.beginnings == template.beginnings[..head.parts.size + 1]
}

spec fn is_ending(ending: Ending, learned: [CutTemplate]) -> Bool {
  any template in learned { template.endings.has(ending) }
}

spec fn may_be_cut(template: CutTemplate, at: Int) -> Bool {
  cuts.is_whole(template)
    and 0 < at <= template.parts.size
    and not cuts.wording(template.parts[at..]).is_empty()
    and (template.parts[at - 1] is not :mark(_)
      or template.parts[at - 1] is :mark(')' | ']' | '}' | '>'))
}

spec fn is_filed(template: CutTemplate, at: Int, heads: Map<Number, Head>) -> Bool {
  not may_be_cut(template, at)
    or (heads.get(template.beginnings[at]) is some(head)
      and head.endings.has(template.endings[at].number))
}

// Whether the head is this template's up to `at`, and has the ending from there.
spec fn leads_to(head: Head, template: CutTemplate, at: Int) -> Bool {
  cuts.is_whole(template)
    and head.parts.size == at
    and is_cut_from(head, template)
    and head.endings.get(template.endings[at].number) is some(ending)
    and ending.number == template.endings[at].number
    and ending.wording == template.endings[at].wording
}

spec fn fork_at(first: CutTemplate, second: CutTemplate, at: Int) -> Bool {
  may_be_cut(first, at)
    and may_be_cut(second, at)
    and first.parts[..at] == second.parts[..at]
    and cuts.wording(first.parts[at..]) != cuts.wording(second.parts[at..])
}

spec fn are_heads_of(heads: [Head], learned: [CutTemplate]) -> Bool {
  every first in learned {
    every second in learned {
      every at in 0..=first.parts.size {
        if fork_at(first, second, at) {
          any head in heads { leads_to(head, first, at) and leads_to(head, second, at) }
        }
      }
    }
  }
}

proof fn stand_ins_clash(learned: [CutTemplate], heads: [Head]) {
  require are_all_comparable(learned), are_heads_of(heads, learned), have_no_clash(heads)
  claim has_no_stand_ins(learned)

  prove every found: StandIns {
    not (found.are_variable()
      and found.titles().all(title => learned.any(cut => cut.parts == title)))
  } by {
    titles = found.titles()
    if found.are_variable()
        and learned.first_where(cut => cut.parts == titles[0]) is some(a)
        and learned.first_where(cut => cut.parts == titles[1]) is some(b)
        and learned.first_where(cut => cut.parts == titles[2]) is some(c)
        and learned.first_where(cut => cut.parts == titles[3]) is some(d) {
      start = found.beginning.size
      (here, there) = (start + found.one.size, start + found.other.size)
      phrase_forks(found.beginning, found.one, found.first_ending, found.second_ending, a, b)
      phrase_forks(found.beginning, found.other, found.first_ending, found.second_ending, c, d)
      if heads.find_where(head => leads_to(head, a, here) and leads_to(head, b, here)) is some(one)
          and heads.find_where(head => leads_to(head, c, there) and leads_to(head, d, there))
            is some(other) {
        heads_part(heads[one], heads[other], a, c, found.beginning, found.one, found.other)
        heads_part(heads[other], heads[one], c, a, found.beginning, found.other, found.one)
        prove a.endings[here].number == c.endings[there].number
          and b.endings[here].number == d.endings[there].number
        prove a.endings[here].wording != b.endings[here].wording
          and c.endings[there].wording != d.endings[there].wording
        prove clash_at(heads[one], heads[other], start)
          and clash_at(heads[other], heads[one], start)
        prove clash(heads[one], heads[other]) and clash(heads[other], heads[one])
        prove one != other
      }
    }
  }
}

proof fn phrase_forks(
  beginning: [Part],
  phrase: [Part],
  first: [Part],
  second: [Part],
  a: CutTemplate,
  b: CutTemplate,
) {
  require cuts.is_whole(a), cuts.is_whole(b), reads_as_phrase(phrase)
  require a.parts == beginning + phrase + first, b.parts == beginning + phrase + second
  require not cuts.wording(first).is_empty(),
    not cuts.wording(second).is_empty(),
    cuts.wording(first) != cuts.wording(second)

  spec at = beginning.size + phrase.size
  claim a.parts[..at] == beginning + phrase and a.parts[at..] == first and b.parts[at..] == second
  claim fork_at(a, b, at)
}

proof fn heads_part(
  one: Head,
  other: Head,
  a: CutTemplate,
  b: CutTemplate,
  beginning: [Part],
  first: [Part],
  second: [Part],
) {
  require cuts.are_comparable(a, b),
    is_cut_from(one, a),
    is_cut_from(other, b),
    are_apart(first, second)
  require one.parts == beginning + first, other.parts == beginning + second
  claim part_at(one, other, beginning.size)

  prove every at in 0..min(one.parts.size, other.parts.size) {
    (a.parts[..at] == b.parts[..at]) == (at <= beginning.size)
  }
}

proof fn filed_head_leads(
  head: Head,
  template: CutTemplate,
  at: Int,
  heads: Map<Number, Head>,
  learned: [CutTemplate],
) {
  require are_all_comparable(learned),
    learned.has(template),
    may_be_cut(template, at),
    is_filed(template, at, heads)
  require heads.get(template.beginnings[at]) is some(filed) and identical(filed, head),
    is_head(template.beginnings[at], head, learned)
  claim leads_to(head, template, at)
}

proof fn forks_are_kept(forking: [Head], heads: Map<Number, Head>, learned: [CutTemplate]) {
  require are_all_comparable(learned),
    every number, head in heads { is_head(number, head, learned) }
  require every template in learned {
    every at in 0..=template.parts.size { is_filed(template, at, heads) }
  }

  require every _, head in heads {
    if has_fork(head) {
      any kept in forking { identical(kept, head) }
    }
  }

  claim are_heads_of(forking, learned)

  prove every first in learned {
    every second in learned {
      every at in 0..=first.parts.size {
        if fork_at(first, second, at) {
          any head in forking { leads_to(head, first, at) and leads_to(head, second, at) }
        }
      }
    }
  } by {
    if heads.get(first.beginnings[at]) is some(head) {
      filed_head_leads(head, first, at, heads, learned)
      filed_head_leads(head, second, at, heads, learned)
    }
  }
}

spec fn has_fork(head: Head) -> Bool {
  any _, one in head.endings {
    any _, other in head.endings { one.wording != other.wording }
  }
}
