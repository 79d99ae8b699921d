/* On a narrow screen, a student reads the feedback and the instructions before they write. */
@media (width < 62rem) { aside { order: -1 } }
