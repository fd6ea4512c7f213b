# Shelf Gap Restock Lists
An HTTP service that turns a grocery store's shelf counts into the backroom's pick list.
