// Writes XML. xml_writer.py answers the port, with Python's xml.etree.ElementTree.
import glue

// A document is a list of these in order, starting with its root, at level 0. It isn't a tree,
// because a deep tree can't be sent to Python.
pub data Element { level: Size, tag: Text, attributes: List<(Text, Text)> }

pub port XmlWriter {
  to_document(elements: [Element]) readonly -> Text fails glue.LibraryError
}
