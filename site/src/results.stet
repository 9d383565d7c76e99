// The notebook of tries and ticks, which the browser keeps and its windows share.
import storage
import ./course { Course }
import ./notebook { Notebook, Try }

live saved = storage.slot("notebook", Notebook {})

pub fn tries_on(course: Course) -> List<Try> { @saved.value.tries_on(course) }

pub fn has_finished(course: Course) -> Bool { @saved.value.has_finished(course) }

pub fn add(entry: Try) { @saved.change(notebook => notebook.add(entry)) }
