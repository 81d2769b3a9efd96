# heapjudge

Judges a student's garbage collector by its heap images from before and after a collection.
