// The layout of Your stairs, which the browser keeps and its windows share.
import storage
import ./draft { Draft }

live saved = storage.slot("your_stairs", Draft())
pub live layout = @saved.value.layout
