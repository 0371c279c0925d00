# promptbook

Reads plain-text scripts by their indentation, and sets a later draft into replacement pages.
