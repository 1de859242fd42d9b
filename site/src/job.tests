expect Job { heap: 999_999 }.fresh_heap() == 1
