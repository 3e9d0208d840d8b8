// Writes XML. xml_writer.py answers the port, with Python's xml.etree.ElementTree.
import glue

pub data Element { tag: Text, attributes: List<(Text, Text)>, children: List<Element> }

pub port XmlWriter {
  to_document(root: Element) readonly -> Text fails glue.LibraryError
}
