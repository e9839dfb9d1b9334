import ./calls { Program }

// What a run starts with. A handle is a position in one of these lists.
pub data Layout<P: Program> {
  programs: List<P> = [],
  pipe_capacities: List<Size> = [],
  predictor_names: List<Text> = [],
}
