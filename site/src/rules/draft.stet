// What's on the Workshop's bench, which is saved in the browser.
import json { Json }
import ./made { untitled }

// `text` is just as it was typed. Each fresh start has its own `id`.
pub data Draft { id: Text = "", name: Text = untitled, text: Text = "" }
Draft is Json

pub const empty_hull = """
   ###########
  ##.........##
  #...........#
  #...........#
  #...........#
  #...........#
  #...........#
  ##.........##
   ###########
  """
