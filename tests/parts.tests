// What a user sees of a part of an array.
import glance { BadChoice, Choice, Omission, Screen }
import ./helpers { Unreadable, january, ranges, sum, view_of_sums }

test "an omitted range can be handed back, to see into it" {
  first = view_of_sums([1000], [:all], 30, 2)
  expect first == glance.show([1000], Screen { width: 30, height: 2 }, sum)
  expect first.omitted == [Omission { axis: 0, start: 4, end: 997 }]

  second = view_of_sums([1000], [:range(first.omitted[0].start, first.omitted[0].end)], 30, 2)
  expect second.lines == ["4  5  6  7  …  994  995  996", "4  5  6  7  …  994  995  996"]
  expect ranges(second) == [(0, 8, 994)]
}

test "a label that becomes its index has the whole array's" {
  view = january(:range(20, 23), 14, 6)
  expect view.is_whole and view.omitted.is_empty()
  expect "{view}" == """
          0   1
    #20  20  21
    #21  21  22
    #22  22  23
    """
}

test "only a range that starts at 0 can do without its index numbers" {
  start = view_of_sums([10], [:range(0, 3)], 30, 1)
  expect start.is_whole and start.lines == ["0  1  2"]

  middle = view_of_sums([10], [:range(5, 8)], 30, 1)
  expect middle.lines == ["…"] and ranges(middle) == [(0, 5, 8)] and not middle.is_whole
}

test "rows keep their numbers when the columns lose theirs" {
  expect view_of_sums([10, 10], [:range(5, 7), :range(0, 2)], 30, 2).lines == ["5  5  6", "6  6  7"]
}

test "slices outside a range aren't marked or counted" {
  view = view_of_sums([100, 1, 1], [:range(10, 20), :all, :all], 30, 7)
  expect ranges(view) == [(0, 11, 19)]
  expect "{view}" == """
    [10, :, :]
        0
    0  10
    ⋮ 8 slices omitted
    [19, :, :]
        0
    0  19
    """
}

test "an empty range gives an empty array" {
  start = each(0, 7, 10)
  view = view_of_sums([10, 512], [:range(start, start), :range(2, 5)], 30, 1)
  expect view.lines == ["empty array of shape [0, 3]"] and view.is_whole and view.omitted.is_empty()
}

test "a fixed axis stands in the title, in its own place" {
  view = view_of_sums([1080, 1920, 3], [:all, :all, :fixed(1)], 34, 7)
  expect ranges(view) == [(0, 2, 1078), (1, 2, 1918)]
  expect "{view}" == """
    [:, :, 1]
             0     1  …  1918  1919
       0     1     2  …  1919  1920
       1     2     3  …  1920  1921
       ⋮     ⋮     ⋮  ⋱     ⋮     ⋮
    1078  1079  1080  …  2997  2998
    1079  1080  1081  …  2998  2999
    """
}

test "a fixed axis can be between the rows and the columns, and slices are counted within the part" {
  choices: List<Choice> = [:all, :range(4, 5), :fixed(7), :all]
  view = glance.show_part([9, 9, 9, 2], choices, Screen { width: 30, height: 7 }, index => {
    index.map(each => "{each}").join("")
  })

  expect ranges(view) == [(0, 1, 8)]
  expect "{view}" == """
    [0, :, 7, :]
          0     1
    4  0470  0471
    ⋮ 7 slices omitted
    [8, :, 7, :]
          0     1
    4  8470  8471
    """
}

test "a single value has a title, which it can't be shown without" {
  view = view_of_sums([10_000, 512], [:fixed(5000), :fixed(200)], 30, each(2, 7))
  expect view.is_whole and view.omitted.is_empty() and view.lines == ["[5000, 200]", "5200"]
  expect view_of_sums([9], [:fixed(4)], 30, 7).lines == ["[4]", "4"]

  cramped = view_of_sums([10_000, 512], [:fixed(5000), :fixed(200)], 30, 1)
  expect cramped.lines == ["…"] and not cramped.is_whole
  expect ranges(cramped) == [(0, 5000, 5001), (1, 200, 201)]
}

test "a fixed axis has its label in the title, or else its index" {
  expect january(:fixed(12), 15, 3).lines == ["[2027-01-13, :]", " 0   1", "12  13"]
  expect january(:fixed(12), 14, 3).lines == ["[#12, :]", " 0   1", "12  13"]
}

test "an empty part's shape leaves out its fixed axes" {
  view = view_of_sums([10_000, 512, 3], [:range(7, 7), :all, :fixed(1)], 30, 1)
  expect view.lines == ["empty array of shape [0, 512]"] and view.is_whole
}

fn refusal(choices: [Choice]) -> BadChoice? {
  screen = Screen { width: 30, height: 1 }
  _ = glance.show_part([10_000, 512, 3], choices, screen, _ => panic("no cell is needed")) catch e {
    return e
  }

  none
}

test refusal {
  [:range(9, 8), :all, :all]                 => :backwards(0)
  [:range(0, 10_001), :all, :all]            => :outside(0)
  [:range(-1, 5), :all, :all]                => :outside(0)
  [:range(10_001, 10_001), :all, :all]       => :outside(0)
  [:range(Int.min_value(), Int.max_value()), :all, :all] => :outside(0)
  [:range(Int.max_value(), Int.min_value()), :all, :all] => :outside(0)
  [:range(7, 7), :range(2, 1), :range(0, 4)] => :backwards(1)
  [:fixed(-1), :all, :all]                   => :outside(0)
  [:all, :all, :fixed(3)]                    => :outside(2)
  [:all, :around(512), :fixed(3)]            => :outside(1)
  [:around(-1), :all, :all]                  => :outside(0)
  [:all, :all]                               => :wrong_count(2, 3)
  [:range(9, 8), :all, :all, :all]           => :wrong_count(4, 3)
}

test "a refusal says what's wrong" {
  expect "{BadChoice.wrong_count(2, 3)}" == "2 choices for 3 axes"
  expect "{BadChoice.outside(1)}" == "the choice for axis 1 reaches outside it"
  expect "{BadChoice.backwards(0)}" == "the range for axis 0 ends before it starts"
}

test "the caller's failure is passed on from a part" {
  expect glance.show_part([9], [:range(4, 5)], Screen { width: 9, height: 9 }, index => {
    fail Unreadable { index }
  }) fails Unreadable { index: [4] }
}
