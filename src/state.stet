// All that the program holds while a review is open.
import ./app { App }
import ./folder { ReviewFile }

pub data State {
  app: App,
  file: ReviewFile,
  // The files that the reviewer's own versions went to, when others were loaded in their place.
  copies: List<Text> = [],
}
