import ./running_order { Clip, ClipId }

pub fn plain_clip(id: ClipId) -> Clip { Clip { id, media: :complete, is_important: false } }
