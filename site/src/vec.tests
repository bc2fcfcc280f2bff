import ./shapes { at, path }

expect area(path([(0, 0), (10, 0), (10, 5), (0, 5)])) == 50.0
expect path_length(path([(0, 0), (3, 4), (3, 10)])) == 11.0
expect at(4, 0).outward() == at(0, -1)
expect at(1, 0).turned(tau / 4.0).distance(at(0, 1)) < 1e-9
expect at(13, 4).distance_to_segment(at(0, 0), at(10, 0)) == 5.0
expect crossing(at(0, 0), at(8, 0), at(2, -1), at(2, 1)) == 0.25
expect crossing(at(0, 0), at(8, 0), at(2, 1), at(2, 3)) is none
expect Bounds.around(path([(1, 9), (5, 1), (3, 3)])).center() == at(3, 5)
