// Reads the text that comes before questions, such as directions and passages.
