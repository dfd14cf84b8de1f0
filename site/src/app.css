.contents { display: contents }
