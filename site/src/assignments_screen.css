li small { white-space: normal }
