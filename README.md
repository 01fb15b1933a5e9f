# chips
Fits chips (the small labels in a recipient field or a filter bar) into a limited number of rows,
with a counter for those that are hidden and room for a typing field.
